// Parses the lines that clients send. README.md lists them.
import ./cars { Custody }
import ./names { Name, Plate }
import ./rejection { Rejection }

pub type Message = subscribe | command(Command)

pub type Command =
  | park(plate: Plate, place: Name, custody: Custody)
  | pull_out(plate: Plate)
  | forget(plate: Plate)

// Returns the token from a connection's first line.
pub fn parse_hello(line: [u8]) -> Text {
  text = line.utf8() else fail Rejection.bad_token
  ["HELLO", token] = text.words().list() else fail Rejection.bad_token
  token
}

pub fn parse(line: [u8]) -> Message {
  text = line.utf8() else fail Rejection.unknown_command
  match text.words().list() {
    ["SUBSCRIBE"] => :subscribe
    words => :command(parse_command(words))
  }
}

fn parse_command(words: [Str]) -> Command {
  match words {
    ["PARK", plate, place] => :park(parse_plate(plate), parse_name(place), :visitor)
    ["PARK", plate, place, driver] =>
      :park(parse_plate(plate), parse_name(place), :driver_has_keys(parse_name(driver)))
    ["PARK", plate, place, driver, "KEYS"] =>
      :park(parse_plate(plate), parse_name(place), :attendants_have_keys(parse_name(driver)))
    ["OUT", plate] => :pull_out(parse_plate(plate))
    ["GONE", plate] => :forget(parse_plate(plate))
    ["SUBSCRIBE" | "PARK" | "OUT" | "GONE", ..] => fail Rejection.bad_arguments
    else => fail Rejection.unknown_command
  }
}

fn parse_plate(word: Str) -> Plate {
  Plate.of(word.upper_ascii()) else fail Rejection.bad_arguments
}

fn parse_name(word: Str) -> Name { Name.of(word) else fail Rejection.bad_arguments }
