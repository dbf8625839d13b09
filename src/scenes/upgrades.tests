// Data that an older broker saved still opens.
import server/scenarios { send_sigterm, start_command, wait, write_file }
import ../main { command_line, with_broker }
import ./clients { heard_so_far, subscribe, timeless }

with scenarios

// This was saved in the middle of a batch, when an Answer was an AnswerV1, and sparing was a Bool.
const older_data = embed "older_data/"

const lanes = """
  exit a1 s1 c1 g* exit
  a1 t1
  c1 t2
  exit y*
  exit z*
  exit d1 s2 e1 exit
  exit f1 s3
  """

// What that broker last told the desk.
const last_told = """
  PARKED ANN1 s1 ann
  CLEAR ANN1 T
  OUTSIDE BOB1 bob
  PARKED CY1 z cy
  PARKED CY2 f1 cy
  OUTSIDE DEE1 dee
  PARKED DI1 d1 di
  PARKED EVE1 e1 eve
  PARKED V3 s2
  BLOCKED V3 T DI1
  PARKED V4 s3
  BLOCKED V4 T CY2
  GOTO BOB1 y
  GOTO DEE1 g
  DRIVER bob COMING
  DRIVER cy ASKED
  DRIVER di SILENT
  DRIVER eve SILENT
  OK
  """

test "an older broker's batch goes on, with the same drivers silent and the same place spared" {
  with_broker(lanes, () => {
    send_sigterm()
    for (name, bytes) in older_data { write_file("older/{name}", bytes) }
    broker = start_command("{command_line} --data older")
    expect broker.wait_for_exit(5s) is none
    expect timeless(subscribe("desk")) == last_told
    expect timeless(subscribe("bob")).contains("BOB1 stay out for ANN1")

    // Di was being tried again, and Eve was to be next.
    wait(2m)
    expect timeless(heard_so_far("desk")) == "BLOCKED V3 T EVE1\nDRIVER cy SILENT"
  })
}
