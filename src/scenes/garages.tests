// The garages that scenes in several files begin with.
import ../main { two_aisles, with_broker }
import ./clients { command, everyone, send, sign_in, skip_notices, subscribe }

// Everyone has subscribed, and has heard all about the desk's `commands`.
pub fn with_garage(lanes: Str, commands: [Text], flags: Str = "", scene: fn()) {
  with_broker(lanes, flags, () => {
    for name in everyone { _ = subscribe(name) }
    for line in commands { _ = command("desk", line) }
    skip_notices()
    scene()
  })
}

// Parks Ann behind Bob on the short aisle, and behind Cy and a visitor on the long one.
pub fn fill_garage() {
  sign_in("desk")
  for car in ["ANN1 s1 ann", "BOB1 a1 bob", "CY1 b1 cy", "V b2"] {
    expect send("desk", "PARK {car}") == "OK"
  }
}

// Ann is behind Bob on the short aisle, and behind Cy and Di on the long one.
pub fn with_four_drivers(patience: Duration, scene: fn()) {
  cars: List<Text> = ["PARK ANN1 s1 ann", "PARK BOB1 a1 bob", "PARK CY1 b1 cy", "PARK DI1 b2 di"]
  with_garage(two_aisles, cars, "--patience {patience} --grace 4s", scene)
}

// Ann announces her departure, and this returns its time as the notices have it.
pub fn ann_leaves(minutes: Str) -> Text {
  ["BLOCKED", "ANN1", at, ..] =
    send("ann", "LEAVE ANN1 {minutes}").words().list() else panic("Ann should be blocked")
  at
}

// Ann can leave past Bob or past Cy.
pub const ring = "exit a1 s1 b1 exit"
pub const on_the_ring: List<Text> = ["PARK BOB1 a1 bob", "PARK CY1 b1 cy", "PARK ANN1 s1 ann"]

// Ann and Cy can both only leave past Bob.
pub const fork = "exit a1 s1\na1 s2"
pub const in_the_fork: List<Text> = ["PARK BOB1 a1 bob", "PARK ANN1 s1 ann", "PARK CY1 s2 cy"]

pub const starred_aisle = "exit a1* a2* a3*\na1 s1*\na2 s2*"
