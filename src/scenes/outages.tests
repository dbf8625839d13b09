// The time that the broker is down doesn't count against a driver.
import server/scenarios { kill, power_loss, send_sigterm, set_disk_fault, wait, write_bytes }
import ./clients { command, desk_hears_at, heard_so_far, reconnect, send, server_time, start_again }
import ./garages { ann_leaves, with_four_drivers }

with scenarios

test "a driver who was asked just before an outage still has time to answer" {
  with_four_drivers(4s, () => {
    departure = ann_leaves("")
    kill()
    wait(8s)
    started = start_again()
    expect reconnect("ann") == "PARKED ANN1 s1 ann\nBLOCKED ANN1 {departure} BOB1\nOK"
    expect reconnect("bob") == "PARKED BOB1 a1 bob\nMOVE 1 BOB1 turn 1 for ANN1 at {departure}\nOK"
    expect reconnect("desk").ends_with("DRIVER bob ASKED\nOK")
    expect desk_hears_at(started + 4s).has("DRIVER bob SILENT")

    _ = start_again()
    expect reconnect("desk").contains("DRIVER bob SILENT")
  })
}

test "a driver who said CAN just before an outage still has time to come" {
  with_four_drivers(4s, () => {
    _ = ann_leaves("")
    _ = command("bob", "CAN BOB1")
    kill()
    wait(8s)
    started = start_again()
    expect reconnect("desk").ends_with("DRIVER bob COMING\nOK")
    expect desk_hears_at(started + 4s).has("DRIVER bob SILENT")
  })
}

test "a driver's time doesn't run out while the broker is shutting down" {
  with_four_drivers(4s, () => {
    _ = ann_leaves("")
    wait(2s)
    _ = write_bytes("cy", "STAY", 1ms)  // Half a line holds up the shutdown.
    send_sigterm()
    _ = start_again()
    expect reconnect("desk").ends_with("DRIVER bob ASKED\nOK")
  })
}

type Stop = killed | unplugged | terminated | held_up | busy

// It comes after up to 2.55 seconds of running, and lasts for up to 25.5.
data Outage { after_centiseconds: u8, stop: Stop, deciseconds: u8 }

// The broker is still working through these commands, which change nothing in the end.
fn shut_down_while_busy() {
  set_disk_fault(:slow(600ms))
  _ = write_bytes("desk", "PARK V s2\nGONE V\nPARK V s2\nGONE V\n", 1ms)
  send_sigterm()
  set_disk_fault(:ok)
}

test "however the broker goes down, nothing changes but that a driver's time starts again" (
  is_coming: Bool,
  outages: [Outage; 2],
) {
  with_four_drivers(4s, () => {
    _ = command("cy", "CANT CY1")
    _ = ann_leaves("")
    if is_coming { _ = command("bob", "CAN BOB1") }
    _ = heard_so_far("desk")
    before = send("desk", "SUBSCRIBE")

    var started = server_time()
    for outage in outages {
      wait(10ms * outage.after_centiseconds)
      match outage.stop {
        :killed => kill()
        :unplugged => power_loss()
        :terminated => send_sigterm()
        :held_up => {
          _ = write_bytes("desk", "STAY", 1ms)
          send_sigterm()
        }
        :busy => shut_down_while_busy()
      }

      wait(100ms * outage.deciseconds)
      started = start_again()
      expect reconnect("desk") == before
    }

    expect desk_hears_at(started + 4s) == ["DRIVER bob SILENT"]
  })
}
