// Why a line was rejected. The client gets "ERR" and the case's name.
pub type Rejection =
  | unknown_command
  | bad_arguments
  | bad_token
  | busy  // Try again later.
  | not_allowed
  | too_fast  // A driver has sent too many commands in the last minute.
  | no_such_car
  | no_such_driver
  | no_such_place
  | place_taken
  | already_here  // A car with this plate is parked or outside.
  | full          // The broker knows of as many cars as it can hold.
