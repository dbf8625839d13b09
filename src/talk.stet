// Handles one connection. A command gets its reply once its effects are safely on disk.
import error
import net
import server/listener
import server/rules
import ./commands
import ./people { Person }
import ./protocol
import ./rejection { Rejection }
import ./site { Site }
import ./state { database }

const max_line_size = 512

pub const options: listener.Options = listener.Options {
  request_read_timeout: 30s,
  shutdown_timeout: 4s,
}

pub fn handle_connection(edit connection: listener.Connection, site: Site) {
  connection.mark_idle()
  hello = connection.read_line(max_line_size)
  who = site.people.sign_in(connection.socket, protocol.parse_hello(hello)) catch reason {
    return connection.send("ERR {reason.name}\n")
  }

  connection.send("OK\n")
  loop {
    connection.mark_idle()  // A shutdown doesn't wait for a connection that is between requests.
    line = connection.read_line(max_line_size)
    respond(site, who, line) catch e {
      match e {
        // The client may be speaking another protocol, so its later lines mustn't run as commands.
        Rejection(:unknown_command) => return connection.send("ERR unknown_command\n")
        Rejection(reason) => connection.send("ERR {reason.name}\n")
        error.Error(failure) => {
          Log.line("can't save a change: {failure}")
          return connection.send("ERR down\n")
        }
      }

      continue
    }

    connection.send("OK\n")
  }
}

fn respond(site: Site, who: Person, line: [u8]) {
  command = protocol.parse(line)

  // A misspelled name would send a car's requests to nobody.
  if command is :park(_, _, custody) and custody.driver() is some(name) {
    if who is :attendants and not site.people.has_driver(name) { fail Rejection.no_such_driver }
  }

  database.change(
    rules.no_caller(),
    (state, _) => commands.run(edit state, site.layout, who, command),
  )
}

pub fn send_goodbye(socket: net.Conn, reason: listener.EndReason) {
  match reason {
    :full => _ = Net.write(socket, "ERR busy\n")
    :too_long => _ = Net.write(socket, "ERR too_long\n")
    :draining | :idle | :stopped(_) | :closed | :aborted => {}
  }
}
