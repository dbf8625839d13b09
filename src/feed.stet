// What a subscriber is told.
//
// There's no queue of notices. A connection remembers the view that it last sent, and sends
// whatever differs in the saved state. So a slow client skips ahead, and one that reconnects
// catches up.
import ./answers { Answer }
import ./cars { Car, Departure, Directions }
import ./names { Name, Plate }
import ./people { Person }
import ./promises { own_car }
import ./requests { Move, Request }
import ./state { State }

// The part of the state that one person may see.
pub data View {
  cars: Map<Plate, Car> = Map(),
  request: Request = Request(),
  answers: Map<Name, Answer> = Map(),
}

pub fn view_for(state: State, who: Person) -> View {
  // A driver sees their own cars and their own request, as they're saved, and nothing else.
  claim every plate: Plate {
    result.cars.get(plate) == match who {
      :attendants => state.cars.row(plate)
      :driver(name) => own_car(state.cars.contents(), name, plate)
    }
  }

  claim result.request == (state.requests.row(who.key()) else Request())
  claim who is :attendants or result.answers.is_empty()

  cars = match who {
    :attendants => state.cars.all().to_map()
    :driver(name) => state.cars.all_with_key(it => it.driver, name).to_map()
  }

  var view = View { cars, request: state.requests.get(who.key()) else Request() }
  if who is :attendants { view.answers = state.answers.all().to_map() }
  view
}

// Returns the lines that bring a client from one view to another.
pub fn changes(sent: View, latest: View) -> Text uses nothing {
  // Directions come after the request, which may be what frees a car to go there.
  var lines = "", directions = ""
  for plate, _ in sent.cars {
    if not latest.cars.has(plate) { lines.add("GONE {plate}\n") }
  }

  for plate, car in latest.cars {
    known = sent.cars.get(plate)
    has_moved = known?.position != car.position or known?.custody != car.custody
    if has_moved { lines.add(position_line(plate, car)) }
    if car.directions is some(told) and (has_moved or known?.directions != told) {
      directions.add(directions_line(plate, told))
    }

    was = known?.departure
    if was?.at != car.departure?.at or was?.outlook != car.departure?.outlook {
      lines.add(departure_line(plate, car.departure))
    }

    if known?.away_until != car.away_until {
      lines.add(
        if car.away_until is some(until) { "AWAY {plate} {until}\n" } else { "BACK {plate}\n" }
      )
    }
  }

  for notice in requests.notices(sent.request, latest.request) {
    lines.add(match notice {
      :ask(number) => "MOVE {number} {format_moves(latest.request.moves)}\n"
      :update(number) => "UPDATE {number} {format_moves(latest.request.moves)}\n"
      :release(number) => "RELEASE {number}\n"
    })
  }

  lines.add(directions)
  for name, _ in sent.answers {
    if not latest.answers.has(name) { lines.add("DRIVER {name} IDLE\n") }
  }

  for name, answer in latest.answers {
    word = answer_word(answer)
    is_known = sent.answers.get(name) is some(known) and answer_word(known) == word
    if not is_known { lines.add("DRIVER {name} {word}\n") }
  }

  lines
}

fn answer_word(answer: Answer) -> Str {
  if answer.silent_since is not none { return "SILENT" }
  if answer.wait is :awaited(_) { "ASKED" } else { "COMING" }
}

fn position_line(plate: Plate, car: Car) -> Text {
  custody: Text = match car.custody {
    :driver_has_keys(name) => " {name}"
    :attendants_have_keys(name) => " {name} KEYS"
    :visitor => ""
  }

  match car.position {
    :parked(place) => "PARKED {plate} {place}{custody}\n"
    :outside => "OUTSIDE {plate}{custody}\n"
  }
}

fn directions_line(plate: Plate, directions: Directions) -> Text {
  match directions {
    :go_to(place) => "GOTO {plate} {place}\n"
    :no_place => "NOPLACE {plate}\n"
  }
}

fn departure_line(plate: Plate, announced: Departure?) -> Text {
  departure = announced else return "STAYING {plate}\n"
  at = departure.at
  match departure.outlook {
    :planned => "PLANNED {plate} {at}\n"
    :clear => "CLEAR {plate} {at}\n"
    :blocked(blockers) => "BLOCKED {plate} {at} {blockers.join(" ")}\n"
    :stuck => "STUCK {plate} {at}\n"
  }
}

fn format_moves(moves: [Move]) -> Text { moves.map(move => format_move(move)).join(", ") }

fn format_move(move: Move) -> Text {
  task: Text = match move.task {
    :go_first => "turn 1"
    :go_after(ahead, turn) => "turn {turn} after {ahead}"
    :stay_out => "stay out"
  }

  "{move.plate} {task} for {move.leaver} at {move.by}"
}
