// The garage's places, and which of them are next to each other.
//
// Each line of a layout file is a lane: places that a car can drive along in either direction. The
// name `exit` stands for the street, and `#` begins a comment. A `*` after any mention of a place
// means that cars may be sent there.
import graph { Graph }
import ./names { Name }

// These limit the time that a plan can take.
pub const max_places = 2_000
const max_links = 10_000

pub type Place = Size  // A position in Layout.names.
pub const exit: Place = 0

pub type Layout {
  pub readonly names: List<Name>,
  pub readonly lanes: Graph,  // Each link is an edge in both directions.
  pub readonly starred: Set<Place>,
  places: Map<Text, Place>,
}
  claim @names.size > 0 and @lanes.node_count == @names.size

  // Every lane can be driven both ways.
  claim every from: Place {
    every to: Place {
      if @links(from, to) { @links(to, from) }
    }
  }

  // No two names stand for the same place.
  claim every name, place in @places { place < @names.size and @names[place] == name }

  // A car can be parked at each starred place.
  claim every place in @starred {
    place != exit and @names.get(place) is some(name) and @places.get(name) == place
  }

pub type LayoutError =
  | bad_name(line: Int)
  | too_many_places
  | too_many_links
  | no_places
  | no_way_out(place: Name)

pub fn parse(text: Str) -> Layout {
  var names: List<Name> = ["exit"], places = Map<Text, Place>()
  var links = Set<(Int, Int)>(), starred = Set<Place>()
  places["exit"] = exit
  for index, line in text.lines() {
    invariant goes_both_ways(links)

    var previous: Place? = none
    for word in line.cut('#').0.words() {
      name = Name.of(word.trim_suffix("*")) else fail LayoutError.bad_name(index + 1)
      place = places.get_or_insert(name, names.size)
      if place == names.size { names.push(name) }
      if word.ends_with("*") {
        if place == exit { fail LayoutError.bad_name(index + 1) }
        starred.add(place)
      }

      if previous is some(other) and other != place {
        links.add((place, other))
        links.add((other, place))
      }

      previous = place
    }
  }

  if names.size == 1 { fail LayoutError.no_places }
  if names.size - 1 > max_places { fail LayoutError.too_many_places }
  if links.size > 2 * max_links { fail LayoutError.too_many_links }

  lanes = Graph.from_edges(names.size, links.keys()) else panic("links only join known places")
  if lanes.reached([exit]).find(false) is some(place) { fail LayoutError.no_way_out(names[place]) }
  proof keeps_both_ways(lanes, links.keys())
  Layout { names, lanes, starred, places }
}

spec fn goes_both_ways(links: Set<(Int, Int)>) -> Bool {
  every link in links { links.has((link.1, link.0)) }
}

proof fn keeps_both_ways(lanes: Graph, links: [(Int, Int)]) {
  require every link in links { links.has((link.1, link.0)) }
  require every link in links { lanes.has_edge(link.0, u32.wrap(link.1)) }
  require lanes.has_edges_among(links)
  claim every from in 0..lanes.node_count {
    every to in lanes.successors(from) {
      to < lanes.node_count and lanes.successors(to).has(u32.wrap(from))
    }
  }
}

// Returns none unless a car can be parked at a place with this name.
pub fn Layout.find(self, name: Str) -> Place? {
  claim if result is some(place) { place != exit and @names.get(place) == name }

  place = try @places.get(name)
  if place == exit { none } else { place }
}

pub fn Layout.has_star(self, name: Str) -> Bool {
  @find(name) is some(place) and @starred.has(place)
}

pub spec fn Layout.links(self, from: Place, to: Place) -> Bool {
  from < @lanes.node_count and any next in @lanes.successors(from) { next == to }
}

pub LayoutError is Shown {
  fn text(self) -> LogLine {
    match self {
      :bad_name(line) => "line {line} of the layout has a name that isn't 1 to 32 of a-z 0-9 - _ ."
      :too_many_places => "the layout has more than {max_places} places"
      :too_many_links => "the layout has more than {max_links} links between places"
      :no_places => "the layout has no places"
      :no_way_out(place) => "no lane in the layout leads from {place} to the exit"
    }
  }
}
