// Why a way can always be taken one step further. The claims only speak of ways that fit in a List,
// but a longer one has loops that can be cut out.
part of ways

proof fn cut_loops(layout: Layout, is_open: [Bool], way: [Place], place: Place) {
  require is_open_way(layout, is_open, way, place)
  decreases way.size
  claim has_open_way(layout, is_open, place)

  if way.size <= 1 << 48 { return }
  passed = way[..way.size - 1]
  if passed.all_distinct(it => it) {
    pigeonhole_in_range(passed, it => it, 0, layout.names.size)
  } else {
    prove every j in 0..passed.size {
      every i in 0..j {
        if way[i] == way[j] { has_open_way(layout, is_open, place) }
      }
    } by {
      cut_loops(layout, is_open, way[..i] + way[j..], place)
    }
  }
}

pub proof fn stays_open(layout: Layout, fewer: [Bool], more: [Bool]) {
  require every place, is_open in fewer {
    if is_open { more.get(place) == true }
  }

  claim every place: Place {
    if has_open_way(layout, fewer, place) { has_open_way(layout, more, place) }
  }
}

pub proof fn exit_has_way(layout: Layout, is_open: [Bool]) {
  claim has_open_way(layout, is_open, exit)

  prove is_open_way(layout, is_open, [exit], exit)
}

pub proof fn way_goes_on(layout: Layout, is_open: [Bool], from: Place, to: Place) {
  require has_open_way(layout, is_open, from), is_open.get(from) == true, layout.links(from, to)
  claim has_open_way(layout, is_open, to)

  prove every way: List<Place> {
    if is_open_way(layout, is_open, way, from) { has_open_way(layout, is_open, to) }
  } by {
    cut_loops(layout, is_open, way + [to], to)
  }
}
