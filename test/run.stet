// Runs the built server on a real socket.
import exec
import io
import net
import settings
import unix

fn main() {
  program = Env.get("PROGRAM") else panic("PROGRAM isn't set")
  port = settings.port("PORT") else panic("PORT isn't set")
  io.save("garage.txt", "exit a1")
  io.save("tokens.txt", "desk 1 secret-token-of-desk\n")
  command = exec.any_program(program, [
    "--listen",
    "127.0.0.1:{port}",
    "--layout",
    "garage.txt",
    "--tokens",
    "tokens.txt",
  ])
  :started(server) = exec.start(command, exec.Start { output: :pipe, error: :inherit })
    else panic("the server didn't start")
  if Exec.stream(server, :output)?.next() is none { panic("the server didn't start") }

  client = net.connect("127.0.0.1", port)
  client.add("HELLO secret-token-of-desk\n".bytes)
  if (client.next() else []) != "OK\n" { panic("the attendant wasn't signed in") }
  client.add("PARK ANN1 a1\n".bytes)
  if (client.next() else []) != "OK\n" { panic("the car wasn't parked") }

  // On Windows, :term is a kill.
  stopped = exec.stop(server, :term, 10s)
  if stopped is not :exited(0) and Process.system() is not :windows {
    panic("the server didn't stop cleanly")
  }
}
