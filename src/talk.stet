// Handles one connection: it asks for a name, and then passes lines in and notices out.
import net
import shared_state
import tasks
import server/listener
import ./child { Id, Name }
import ./commands
import ./state { Shared }
import ./views

const max_line_size = 512
const time_to_join = 60s
const player_idle_timeout = 30m
const farewell = "You go home. Bye!\n"
const too_slow = "You took too long to give a name. Bye!\n"

pub const options: listener.Options = listener.Options {
  max_connections: 100,
  files_per_connection: 0,
  memory_per_connection: 4 * state.max_outbox_size,
  shutdown_timeout: 4s,
  limits: tasks.Limits { cpu: :per_slice(10s), memory: 64 << 20 },
}

// However the connection ends, its Player is dropped, which takes the child off the playground.
unique type Player { id: Id, name: Name } cleanup leave(id)

fn leave(id: Id) {
  shared_state.change(Shared, (shared, tx) => shared.leave(edit tx, id))
}

pub fn handle_connection(edit connection: listener.Connection) {
  joined = tasks.limit_waits(time_to_join, () => ask_name(edit connection)) catch reason {
    // A read fails with `:idle` once the time is up, however much has been sent.
    line = if reason == :idle { too_slow } else { goodbye(reason) else fail reason }
    turn_away(edit connection, line)
  }

  player = joined else turn_away(edit connection, farewell)
  connection.send("{views.welcome(player.name)}\n")
  play(edit connection, player)
}

// Returns none if they quit.
fn ask_name(edit connection: listener.Connection) -> Player? {
  connection.send("WHOEVER SHOUTED LAST\nWhat's your name?\n")
  loop {
    connection.mark_idle()
    line = connection.read_line(max_line_size).utf8_lossy().trim().lower_ascii()
    if line == "quit" { return none }

    word = child.parse_name(line) else {
      connection.send("A name is 2 to 12 letters, from a to z. What's yours?\n")
      continue
    }

    name = Name.of(word) else {
      connection.send("That name would confuse everyone. What else do they call you?\n")
      continue
    }

    id = shared_state.change(Shared, (shared, _) => shared.join(name)) else {
      connection.send("That name is taken. What else do they call you?\n")
      continue
    }

    return Player { id, name }
  }
}

// Ends a connection that hasn't joined. After most endings, the listener lets a client that goes on
// sending keep its seat for 8 seconds more. After `:closed`, it's half a second at most.
fn turn_away(edit connection: listener.Connection, line: Str) -> never {
  tasks.limit_waits(100ms, () => {
    connection.send(line)
    connection.flush()
  })

  connection.mark_idle()
  fail listener.EndReason.closed
}

fn play(edit connection: listener.Connection, player: Player) {
  id = player.id
  connection.idle_timeout = player_idle_timeout
  loop {
    outbox = shared_state.change(Shared, (shared, _) => shared.take_outbox(id))
    connection.send(outbox.text)
    if outbox.is_last { return }

    connection.mark_idle()
    bytes = connection.read_line_or(
      max_line_size,
      state.output_added.derive(id),
      () => shared_state.read(Shared, shared => shared.has_output(id)),
    ) else continue

    line = bytes.utf8_lossy().trim().lower_ascii()
    if line == "quit" { return connection.send(farewell) }
    shared_state.change(
      Shared,
      (shared, tx) => shared.play(edit tx, game => commands.run(edit game, id, line)),
    )
  }
}

fn goodbye(reason: listener.EndReason) -> Str? {
  match reason {
    :full => "The playground is full. Try again later.\n"
    :draining => "The playground is closing. Bye!\n"
    :idle => "You've been quiet for so long that you're called home. Bye!\n"
    :too_long => "That line is too long. Bye!\n"
    :stopped(_) | :closed | :aborted => none
  }
}

// The listener calls this whenever a connection ends, unless handle_connection returned normally.
pub fn send_goodbye(socket: net.Conn, reason: listener.EndReason) {
  _ = Net.write(socket, goodbye(reason) else return)
}
