// Plays each day in two garages that differ only in what Ann may not know, and expects her to be
// sent the same bytes in both.
import random
import ./helpers { Broker, broker_with }

// Cars C0 to C5 park in this order along one aisle, each at either of its two places. Ann has two
// of them. The cars W0 to W3 are in a wing that's nothing to do with her.
const lanes = """
  exit a0 b0 a1 b1 a2 b2 a3 b3 a4 b4 a5 b5
  exit w0 w1 w2 w3
  """
const anns_cars: [Int] = [1, 4]
const plates: List<Text> = ["C0", "C1", "C2", "C3", "C4", "C5", "W0", "W1", "W2", "W3", "NOWHERE"]

// `secrets` decides all that's hidden from Ann, and `rng` is the same in both worlds.
data World { broker: Broker, rng: random.Rng, secrets: random.Rng, custodies: List<Text> }

fn new_world(seed: Int, secret_seed: Int) -> World {
  var secrets = random.new(secret_seed), custodies = List<Text>()
  for car in 0..6 {
    driver = "d{car}-{secrets.below(9)}"
    custodies.push(pick(edit secrets, [driver, "{driver} KEYS", ""]))
  }

  World { broker: broker_with(lanes, []), rng: random.new(seed), secrets, custodies }
}

fn pick(edit rng: random.Rng, choices: [Text]) -> Text { choices[rng.below(choices.size)] }

// Returns the answer to a command.
fn World.send(edit self, name: Str, line: Str) -> Text {
  @broker.run(name, line) catch reason { return "ERR {reason.name}" }
  "OK"
}

fn World.take_secret_step(edit self) {
  wing = "W{@secrets.below(4)}"
  _ = @send("desk", match @secrets.below(6) {
    0..=2 => "PARK {wing} w{@secrets.below(4)} {pick(edit @secrets, ["bob", "cy KEYS", ""])}"
    3 => "LEAVE {wing} {@secrets.below(9)}"
    else => "{pick(edit @secrets, ["OUT", "GONE", "STAY", "CAN", "CANT", "WANT"])} {wing}"
  })
}

// Takes a step that's the same in both worlds as far as Ann may know, and returns any answer to
// her.
fn World.take_open_step(edit self) -> Text {
  car = @rng.below(6)
  match @rng.below(12) {
    0..=2 if anns_cars.has(car) =>
      _ = @send("desk", "PARK C{car} a{car} {pick(edit @rng, ["ann", "ann", "ann KEYS"])}")
    0..=2 =>
      _ = @send("desk", "PARK C{car} {pick(edit @secrets, ["a", "b"])}{car} {@custodies[car]}")
    3..=4 => _ = @send("desk", "LEAVE C{car}")
    5..=6 => _ = @send("desk", "{pick(edit @rng, ["OUT", "GONE", "STAY", "CAN"])} C{car}")
    7 => _ = @send("desk", "CANT C{car} 3")
    8 => @broker.wait(70s)
    else => {
      verb =
        pick(edit @rng, ["LEAVE", "STAY", "CAN", "CANT", "OUT", "GONE", "PARK", "ARRIVE", "WANT"])
      place: Text = match verb {
        "PARK" => pick(edit @rng, ["a0", "w0", "roof"])
        "WANT" => pick(edit @rng, ["a0", "w0", "roof", ""])
        else => ""
      }

      return @send("ann", "{verb} {pick(edit @rng, plates)} {place}")
    }
  }

  ""
}

fn sent_to_ann(seed: Int, secret_seed: Int) -> List<Text> {
  var world = new_world(seed, secret_seed), sent = List<Text>()
  for _ in 0..60 {
    world.take_secret_step()
    expect world.broker.heard("ann") == ""
    answer = world.take_open_step()
    sent.push("{world.broker.heard("ann")}\n{answer}")
  }

  // She subscribes again, which tells her how things stand.
  world.broker.views.swap_remove("ann")
  sent + [world.broker.heard("ann")]
}

test "a driver can't tell whose the other cars are, where they are, or what else is parked" (
  seed: Int,
  secret_seed: Int,
) {
  expect sent_to_ann(seed, secret_seed) == sent_to_ann(seed, ~secret_seed)
}
