// What the operator has said about this garage. It doesn't change while the broker runs.
import ./layout { Layout }

pub data Timing {
  notice: Duration,    // How long before a departure its blockers are asked.
  window: Duration,    // How much later a departure can be, and still share another's batch.
  patience: Duration,  // How long a driver has to answer, before another route is tried.
  grace: Duration,     // How long a driver who is coming has to move a car, once it's due.
} where window >= 0s

pub data Garage { layout: Layout, timing: Timing }
