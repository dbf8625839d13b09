// Why the lists of plates agree, as the routes that they come from do, and why no car on one
// is outside.
part of needs

proof fn needs_agree(
  layout: Layout,
  cars: Cars,
  ground: Floor,
  plan: [Route?],
  needs: Map<Plate, Need>,
) {
  require ground.shows(layout, cars), ways.all_agree(plan)
  require every _, need in needs {
    need.outlook is :clear or any found in plan { ground.tells_of(found, need.outlook) }
  }

  claim all_agree(needs)

  prove every _, one in needs {
    every _, other in needs { agree(blockers_in(one.outlook), blockers_in(other.outlook)) }
  } by {
    if plan.first_where(found => ground.tells_of(found, one.outlook)) is some(a)
        and plan.first_where(found => ground.tells_of(found, other.outlook)) is some(b) {
      outlooks_agree(layout, cars, ground, a, one.outlook, b, other.outlook)
    }
  }
}

proof fn needs_are_apart(layout: Layout, cars: Cars, needed: Map<Plate, Need>) {
  require every plate, need in needed { need.is_right(layout, cars, plate) }
  claim moves.are_apart(needed)
}
