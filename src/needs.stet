// Works out what each departure in the batch needs of the other cars.
part proofs/needs

import ./answers { Answers }
import ./cars { Car, Outlook }
import ./floor { Floor, outlook_is_true, outlooks_agree, place_of, survey }
import ./layout { Layout, Place }
import ./moves
import ./names { Plate }
import ./problem { Problem }
import ./promises { Cars, blockers_in, is_at, is_true, is_waiting }
import ./routes { Route }
import ./silence
import ./sparing { Sparing }
import ./ways { agree, is_good_plan }

pub data Need { at: Moment, joined: Moment, outlook: Outlook, kept_out: List<Plate> = [] }

pub spec fn Need.is_right(self, layout: Layout, cars: Cars, plate: Plate) -> Bool {
  cars.get(plate)?.departure?.at == @at
    and @outlook is not :planned
    and is_true(layout, cars, plate, @outlook)
    and every other in @kept_out { is_waiting(cars, other) and @outlook is not :stuck }
}

pub spec fn all_agree(needs: Map<Plate, Need>) -> Bool {
  opaque
  every _, one in needs {
    every _, other in needs { agree(blockers_in(one.outlook), blockers_in(other.outlook)) }
  }
}

data Leaver { plate: Plate, place: Place, at: Moment, joined: Moment }

spec fn Leaver.is_right(self, layout: Layout, cars: Cars) -> Bool {
  is_at(layout, cars, @plate, @place) and cars.get(@plate)?.departure?.at == @at
}

// Finds a need for each of `leaving`. Those of parked cars are in the order of their times.
pub fn of_batch(
  cars: Map<Plate, Car>,
  leaving: Set<Plate>,
  answers: Answers,
  edit sparing: Sparing,
  layout: Layout,
  now: Moment,
) -> Map<Plate, Need> {
  claim every plate in leaving { result.has(plate) }
  claim all_agree(result) and moves.are_apart(result)
  claim every plate, need in result { need.is_right(layout, SpecMap.of(cars), plate) }

  var needs = Map<Plate, Need>(), leavers = List<Leaver>()
  for plate in leaving {
    invariant every _, need in needs { need.outlook is :clear }
    invariant every leaver in leavers { leaver.is_right(layout, SpecMap.of(cars)) }
    invariant every done in leaving {
      _rest.has(done) or needs.has(done) or any leaver in leavers { leaver.plate == done }
    }

    car = cars[plate]
    at = car.departure?.at else panic("a leaver has a departure")
    joined = car.departure?.joined else now
    match car.position {
      :parked(name) => leavers.push(Leaver { plate, place: place_of(layout, name), at, joined })
      :outside => needs[plate] = Need { at, joined, outlook: :clear }
    }
  }

  leavers.sort_by(leaver => leaver.at)
  ground = survey(cars, leaving, answers, layout)
  joined = Map.of(leavers, leaver => (leaver.place, leaver.joined))
  limits = silence.limits(layout, ground.spots, joined)
  places = leavers.map(leaver => leaver.place)
  problem = Problem { layout, spots: ground.spots, leavers: places, limits }
  found = routes.through(problem, sparing.choose_plan(problem, cars, leaving))
  add_parked(edit needs, proof_only(SpecMap.of(cars)), ground, leavers, found, layout)
  proof needs_are_apart(layout, SpecMap.of(cars), needs)
  needs
}

fn add_parked(
  edit needs: Map<Plate, Need>,
  cars: ProofOnly<Cars>,
  ground: Floor,
  leavers: [Leaver],
  plan: [Route?],
  layout: Layout,
) {
  proved require ground.shows(layout, cars)
  proved require is_good_plan(layout, ground.spots, leavers.map(leaver => leaver.place), plan)
  proved require every _, need in needs { need.outlook is :clear }
  proved require every leaver in leavers { leaver.is_right(layout, cars) }
  proved require every plate, need in needs { need.is_right(layout, cars, plate) }
  claim every plate, need in needs { need.is_right(layout, cars, plate) }
  claim all_agree(needs)
  claim every plate, _ in old needs { needs.has(plate) }
  claim every leaver in leavers { needs.has(leaver.plate) }

  for i, found in plan {
    leaver = leavers[i]
    outlook = ground.outlook(found)
    proof outlook_is_true(layout, cars, ground, found, outlook, leaver.plate, leaver.place)
    needs[leaver.plate] = Need {
      at: leaver.at,
      joined: leaver.joined,
      outlook,
      kept_out: ground.kept_out(found),
    }
  }

  proof needs_agree(layout, cars, ground, plan, needs)
}
