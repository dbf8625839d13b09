// Who may sign in, and as what.
import io
import net
import server/auth
import server/auth_throttle
import server/config
import server/credentials
import ./names { Name }
import ./rejection { Rejection }

// The roles in the tokens file.
const driver_role = 0
const attendant_role = 1

// The attendants work as one team, so the broker doesn't tell them apart.
pub type Person = attendants | driver(Name)

// A text that stands for the person in the store. No driver's name can pass for the attendants.
pub fn Person.key(self) -> Text {
  match self {
    :attendants => "attendants"
    :driver(name) => "driver {name}"
  }
}

// So no two people share a request.
pub proof fn keys_differ(one: Person, other: Person) {
  claim (one.key() == other.key()) == (one == other)
}

pub type People { tokens: config.Tokens, by_name: Map<Text, Person> }

// Any car may be left to the attendants, so one of them has to be able to sign in.
const no_attendant: LogLine =
  "the tokens file has no attendant, so --tokens needs a line with role 1"

pub fn load(file: Path) -> People {
  tokens = config.tokens_from_file(file) catch e {
    // For an empty file, the library's own advice is to add a comment.
    is_empty =
      (io.stat(file) catch _ { none }) is some(found) and found.kind is :file and found.size == 0
    fail if is_empty { config.exit_error(2, no_attendant) } else { e }
  }

  drivers = Set.of(tokens.names_with(driver_role))
  attendants = Set.of(tokens.names_with(attendant_role))
  var by_name = Map<Text, Person>()
  for text in tokens.names() {
    name = Name.of(text)
      else fail config.exit_error(2, "a name in --tokens isn't 1 to 32 of a-z 0-9 - _ .")

    // A token acts as its name, so with both roles a driver's token would act as an attendant's.
    if drivers.has(name) == attendants.has(name) {
      fail config.exit_error(2, "in --tokens, {name} needs one role, either 0 or 1")
    }

    by_name[name] = if drivers.has(name) { :driver(name) } else { :attendants }
  }

  if attendants.is_empty() { fail config.exit_error(2, no_attendant) }
  People { tokens, by_name }
}

pub fn People.has_driver(self, name: Name) -> Bool { @by_name.get(name) is some(:driver(_)) }

pub fn People.sign_in(self, socket: net.Conn, token: Str) -> Person {
  // The try counts against the client's own address, unless the token that's checked is a long one.
  claim before People.holder_of(_, guess) { guess == token }
  claim before auth_throttle.attempt(origin, _) {
    any auth_throttle.from_conn(client) returned address {
      client == socket
        and auth_throttle.Source.unless_long_token_text(address, token) returned origin
    }
  }

  source = auth_throttle.from_conn(socket).unless_long_token_text(token)
  match auth_throttle.attempt(source, () => @holder_of(token)) {
    :valid(person) => person
    :invalid => fail Rejection.bad_token
    :try_later => fail Rejection.busy
  }
}

// Nothing here slows down guesses, so main's claims only let it be called through auth_throttle.
fn People.holder_of(self, token: Str) -> Person? {
  :known(caller) = auth.by_token(credentials.any_from_text(token), @tokens) else return none

  // `load` can't see an unknown role if the same name also has a known one.
  if caller.role != driver_role and caller.role != attendant_role { return none }
  @by_name.get(caller.caller_id) else panic("every token's name was given a role")
}
