// Why a line was rejected. The client gets "ERR" and the case's name.
pub type Rejection =
  | unknown_command
  | bad_arguments
  | no_such_place
  | place_taken
  | full  // The broker knows of as many cars as it can hold.
