// What the operator has said about this garage. It doesn't change while the broker runs.
import ./layout { Layout }
import ./people { People }

pub data Site { layout: Layout, people: People }
