// Handles one connection. Replies and notices only ever tell of what's safely on disk.
import error
import net
import server/listener
import server/rate
import server/rules
import server/saved_state
import ./answers
import ./commands
import ./feed { View }
import ./people { People, Person }
import ./protocol { Command }
import ./rejection { Rejection }
import ./site { Site }
import ./state { database }

const max_line_size = 512

// Every command but WANT makes a new plan, and any of them may notify other people.
const driver_pace = rate.Rate { name: "driver commands", n: 60, per: 1m }

pub const options: listener.Options = listener.Options {
  request_read_timeout: 30s,
  shutdown_timeout: 4s,
}

// `sent` is what the client has been told, and is none until it subscribes.
type Session { who: Person, sent: View? = none }

pub fn handle_connection(edit connection: listener.Connection, site: Site) {
  // A connection only ever looks and acts as the person whose token it gave.
  claim before feed.view_for(_, viewer) { People.sign_in returned viewer }
  claim before commands.run(_, _, _, sender, _) { People.sign_in returned sender }

  // It has no other way to learn what's saved.
  claim never uses saved_state.Store except [current_view, watch_view, run_command]

  connection.mark_idle()
  hello = connection.read_line(max_line_size)
  who = site.people.sign_in(connection.socket, protocol.parse_hello(hello)) catch reason {
    return connection.send("ERR {reason.name}\n")
  }

  connection.send("OK\n")
  connection.idle_timeout = forever  // A client may only listen. TCP keepalive drops a dead one.
  var session = Session { who }
  loop {
    line = session.next_line(edit connection)
    reply = session.respond(site, line) catch e {
      match e {
        // The client may be speaking another protocol, so its later lines mustn't run as commands.
        Rejection(:unknown_command) => return connection.send("ERR unknown_command\n")
        Rejection(reason) => "ERR {reason.name}\n"
        error.Error(failure) => {
          Log.line("can't save a change: {failure}")
          return connection.send("ERR down\n")
        }
      }
    }

    connection.send(reply)
  }
}

// Sends a subscriber its notices until it sends a line.
fn Session.next_line(edit self, edit connection: listener.Connection) -> List<u8> {
  loop {
    connection.send(@take_notices())
    connection.mark_idle()  // A shutdown doesn't wait for a connection that is between requests.
    sent = @sent else return connection.read_line(max_line_size)
    news = watch_view(@who, sent) catch _ { fail listener.EndReason.aborted }
    return connection.read_line_or(max_line_size, news.key, () => news.is_due()) else continue
  }
}

fn current_view(who: Person) -> View { feed.view_for(database.state(), who) }

fn watch_view(who: Person, sent: View) -> saved_state.Watch {
  database.watch(state => feed.view_for(state, who) != sent)
}

fn Session.take_notices(edit self) -> Text {
  edit sent = @sent else return ""
  latest = current_view(@who)
  notices = feed.changes(sent, latest)
  sent = latest
  notices
}

fn Session.respond(edit self, site: Site, line: [u8]) -> Text {
  var reply = ""
  match protocol.parse(line) {
    :subscribe => {
      reply = @take_notices()  // Starting afresh wouldn't tell of what has only just ended.
      @sent = View {}
    }
    :command(command) => run_command(site, @who, command)
  }

  reply + @take_notices() + "OK\n"
}

fn run_command(site: Site, who: Person, command: Command) {
  if who is :driver(name) and not rate.spend(driver_pace, name, 1) { fail Rejection.too_fast }

  // A misspelled name would send a car's requests to nobody.
  if command.action is :park(_, custody) | :arrive(custody) and custody.driver() is some(name) {
    if who is :attendants and not site.people.has_driver(name) { fail Rejection.no_such_driver }
  }

  // A shutdown finishes the commands that have arrived, but drivers can no longer answer.
  is_closed = listener.is_draining()
  database.change(rules.no_caller(), (state, tx) => {
    if is_closed {
      answers.restart_clocks(edit state.answers, tx.now + site.garage.timing.patience)
    }

    commands.run(edit state, site.garage, tx.now, who, command)
  })
}

pub fn send_goodbye(socket: net.Conn, reason: listener.EndReason) {
  match reason {
    :full => _ = Net.write(socket, "ERR busy\n")
    :too_long => _ = Net.write(socket, "ERR too_long\n")
    :draining | :idle | :stopped(_) | :closed | :aborted => {}
  }
}
