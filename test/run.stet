// Empties the largest garages in one batch, on real sockets.
import exec
import net
import settings
import ./support/broker { Client, aisle, car_count, check, floor, plate, sign_in, start_broker }

const subscriber_count = 200

// Every place has a car, and then all of them leave in one batch. `deepest` is how many cars are in
// the way of the last one.
fn empty_the_garage(name: Literal, port: net.Port, lanes: Str, deepest: Int) {
  server = start_broker(name, port, lanes)
  var desk = sign_in(port, "desk")
  for car in 0..car_count { _ = desk.send("PARK {plate(car)} p{car} d{car}") }

  var drivers = List<Client>()
  for car in 0..subscriber_count {
    drivers.push(sign_in(port, "d{car}"))
    _ = drivers[car].send("SUBSCRIBE")
  }

  // Eight departures is the most that gets the exact search.
  for car in car_count - 8..car_count { _ = desk.send("LEAVE {plate(car)}") }
  for car in car_count - 8..car_count { _ = desk.send("STAY {plate(car)}") }

  // The last of these is due, and brings all the others into its batch.
  for car in 0..car_count - 1 { _ = desk.send("LEAVE {plate(car)} 60") }
  _ = desk.send("LEAVE {plate(car_count - 1)}")

  blocked = desk.send("SUBSCRIBE").filter(line => line.starts_with("BLOCKED"))
  check(blocked.size == car_count - 1, "all cars but the first should be blocked")
  check(blocked[blocked.size - 1].words().count() == 3 + deepest, "the last car's route is wrong")
  check(
    drivers[0].send("CAN {plate(0)}").any(line => line.starts_with("MOVE 2")),
    "the first driver wasn't asked",
  )

  // This changes every route at once.
  notices = desk.send("GONE {plate(0)}")
  check(notices.any(line => line.starts_with("CLEAR {plate(1)}")), "the second car should be clear")
  check(exec.stop(server, :term, 20s) is :exited(0), "the broker didn't stop cleanly")
}

fn main() {
  port = settings.port("PORT") else panic("PORT isn't set")
  empty_the_garage("aisle", port, aisle(), deepest: car_count - 1)
  empty_the_garage("floor", port, floor(), deepest: 49)
}
