// Parses the lines that clients send. README.md lists them.
import ./names { Name, Plate }
import ./rejection { Rejection }

pub type Command = park(plate: Plate, place: Name)

pub fn parse(line: [u8]) -> Command {
  text = line.utf8() else fail Rejection.unknown_command
  match text.words().list() {
    ["PARK", plate, place] => :park(parse_plate(plate), parse_name(place))
    ["PARK", ..] => fail Rejection.bad_arguments
    else => fail Rejection.unknown_command
  }
}

fn parse_plate(word: Str) -> Plate {
  Plate.of(word.upper_ascii()) else fail Rejection.bad_arguments
}

fn parse_name(word: Str) -> Name { Name.of(word) else fail Rejection.bad_arguments }
