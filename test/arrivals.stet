// Times the built broker as it sends cars to places in the largest garages.
import exec
import net
import settings
import ./support/broker { Client, aisle, car_count, check, floor, plate, sign_in, start_broker }

// A command has to take under a second with 50 cars outside.
fn send_quickly(edit client: Client, command: Str) -> List<Text> {
  started = Clock.monotonic()
  notices = client.send(command)
  check(Clock.monotonic() - started < 1s, "a command took a second or more")
  notices
}

// Every place has a star, and the last has a car. The only way in is through p0. `room` is
// how many of 50 arrivals can be sent somewhere.
fn send_arrivals(name: Literal, port: net.Port, lanes: Str, room: Int) {
  stars = List.filled_by(car_count, place => "p{place}*\n").join("")
  server = start_broker(name, port, "{lanes}\n{stars}")
  var desk = sign_in(port, "desk")
  for line in ["PARK DEEP p{car_count - 1}", "SUBSCRIBE"] { _ = desk.send(line) }
  for car in 0..50 { _ = send_quickly(edit desk, "ARRIVE {plate(car)} d{car}") }

  // Every car loses its place, and then they all choose at once.
  _ = send_quickly(edit desk, "PARK GATE p0")
  sent = send_quickly(edit desk, "GONE GATE").filter(line => line.starts_with("GOTO"))
  check(sent.size == room, "the wrong number of cars have a place")
  _ = send_quickly(edit desk, "LEAVE DEEP")

  // They all want the only way in, which would shut in the car that's leaving.
  for car in 0..50 {
    notices = send_quickly(edit desk, "WANT {plate(car)} p0")
    check(not notices.any(line => line.ends_with(" p0")), "a car was sent into the way in")
  }

  for line in ["PARK GATE p0", "GONE GATE", "STAY DEEP"] { _ = send_quickly(edit desk, line) }
  check(exec.stop(server, :term, 20s) is :exited(0), "the broker didn't stop cleanly")
}

fn main() {
  port = settings.port("PORT") else panic("PORT isn't set")
  send_arrivals("starred-floor", port, floor(), room: 50)

  // Each place in an aisle is tried and refused, and each try searches this knot of links first.
  var knot = aisle() + "\n"
  for place in 0..125 {
    for other in 0..place { knot.add("p{place} p{other}\n") }
  }

  send_arrivals("starred-aisle", port, aisle(), room: 1)
  send_arrivals("starred-knot", port, knot, room: 50)
}
