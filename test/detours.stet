// Offers the built broker as many detours as the largest garage has room for.
import exec
import net
import settings
import ./support/broker { car_count, check, sign_in, start_broker }

// Hundreds of cars have had a way cleared, and each could then go round by another's blocker.
fn offer_detours(port: net.Port) {
  forks = car_count / 5
  lanes = List.filled_by(forks, i => "exit a{i} hub{i} b{i} exit\nhub{i} s{i}\nb{i} t{i}\n")
  server = start_broker("forks", port, lanes.join(""))
  var desk = sign_in(port, "desk")
  for i in 0..forks {
    for car in ["A{i} a{i}", "B{i} b{i} d0", "S{i} s{i}", "T{i} t{i}"] {
      _ = desk.send("PARK {car}")
    }
  }

  _ = desk.send("CANT B0")
  for i in 0..forks {
    for line in ["LEAVE S{i}", "LEAVE T{i}", "OUT A{i}"] { _ = desk.send(line) }
  }

  _ = desk.send("CAN B0")
  notices = desk.send("SUBSCRIBE")
  check(notices.count(line => line.starts_with("CLEAR S")) == forks, "a cleared way was given up")
  check(notices.count(line => line.starts_with("BLOCKED T")) == forks, "a blocked car has no list")
  check(exec.stop(server, :term, 20s) is :exited(0), "the broker didn't stop cleanly")
}

fn main() {
  port = settings.port("PORT") else panic("PORT isn't set")
  offer_detours(port)
}
