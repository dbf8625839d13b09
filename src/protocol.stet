// Parses the lines that clients send. README.md lists them.
import ./cars { Custody }
import ./names { Name, Plate }
import ./rejection { Rejection }

const max_minutes = 24 * 60
const usual_time_away = 30m

pub type Message = subscribe | command(Command)

pub data Command { plate: Plate, action: Action }

pub type Action =
  | park(place: Name, custody: Custody)
  | arrive(custody: Custody)
  | pull_out
  | forget
  | leave(wait: Duration)
  | stay
  | want(place: Name?)
  | can_come
  | cannot_come(wait: Duration)

// Returns the token from a connection's first line.
pub fn parse_hello(line: [u8]) -> Text {
  text = line.utf8() else fail Rejection.bad_token
  ["HELLO", token] = text.words().list() else fail Rejection.bad_token
  token
}

pub fn parse(line: [u8]) -> Message {
  text = line.utf8() else fail Rejection.unknown_command
  match text.words().list() {
    ["SUBSCRIBE"] => :subscribe
    words => :command(parse_command(words))
  }
}

fn parse_command(words: [Str]) -> Command {
  action: Action = match words {
    ["PARK", _, place, ..] => :park(parse_name(place), parse_custody(words[3..]))
    ["ARRIVE", _, ..] => :arrive(parse_custody(words[2..]))
    ["OUT", _] => :pull_out
    ["GONE", _] => :forget
    ["LEAVE", _] => :leave(0s)
    ["LEAVE", _, minutes] => :leave(parse_minutes(minutes, least: 0))
    ["STAY", _] => :stay
    ["WANT", _] => :want(none)
    ["WANT", _, place] => :want(parse_name(place))
    ["CAN", _] => :can_come
    ["CANT", _] => :cannot_come(usual_time_away)
    ["CANT", _, minutes] => :cannot_come(parse_minutes(minutes, least: 1))
    ["SUBSCRIBE" | "PARK" | "ARRIVE" | "OUT" | "GONE", ..]
      | ["LEAVE" | "STAY" | "WANT" | "CAN" | "CANT", ..] => fail Rejection.bad_arguments
    else => fail Rejection.unknown_command
  }

  Command { plate: parse_plate(words[1]), action }
}

fn parse_custody(words: [Str]) -> Custody {
  match words {
    [] => :visitor
    [driver] => :driver_has_keys(parse_name(driver))
    [driver, "KEYS"] => :attendants_have_keys(parse_name(driver))
    else => fail Rejection.bad_arguments
  }
}

fn parse_plate(word: Str) -> Plate {
  Plate.of(word.upper_ascii()) else fail Rejection.bad_arguments
}

fn parse_name(word: Str) -> Name { Name.of(word) else fail Rejection.bad_arguments }

fn parse_minutes(word: Str, least: Int) -> Duration {
  minutes = word.parse_digits(10) else fail Rejection.bad_arguments
  if not (least <= minutes <= max_minutes) { fail Rejection.bad_arguments }
  1m * minutes
}
