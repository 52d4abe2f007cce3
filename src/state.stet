// The state that all connections share: the playground, and an outbox for each player. A change
// runs on a draft, so if it panics, the state stays as it was and the other players carry on.
import shared_state { SharedState, Table, Tx, Visitor }
import tasks
import ./child { Id, Name }
import ./playground { Playground }
import ./ticks

pub const max_outbox_size = 64 << 10  // A player who falls further behind is disconnected.
pub const output_added = tasks.Notify.new()

pub shared port Shared = SharedState<State>

// What a player has yet to be sent. If `is_last` is set, the connection ends after that.
pub data Outbox { text: Text = "", is_last: Bool = false }

pub type State { game: Playground, outboxes: Table<Id, Outbox> = Table() }

fn State.visit_tables(edit self, edit visitor: Visitor) { @outboxes.visit(edit visitor) }

pub fn new(seed: Int) -> SharedState<State> {
  shared_state.new(State { game: Playground(seed) }, State.visit_tables)
}

// Changes the playground, and delivers what that gave players to read.
pub fn State.play(edit self, edit tx: Tx, change: fn(edit Playground)) {
  change(edit @game)
  for notice in @game.take_notices() {
    edit outbox = @outboxes.at_to_edit(notice.to)
    if outbox.is_last { continue }
    outbox.is_last = outbox.text.size + notice.line.size >= max_outbox_size
    outbox.text.add(if outbox.is_last { "You fell too far behind." } else { notice.line })
    outbox.text.push('\n')
    tx.wake_all(output_added.derive(notice.to))
  }
}

// Returns none if the name is taken.
pub fn State.join(edit self, name: Name) -> Id? {
  id = try @game.join(name)
  @outboxes.put(id, Outbox {})
  id
}

pub fn State.leave(edit self, edit tx: Tx, id: Id) {
  @play(edit tx, game => game.leave(id))
  @outboxes.remove(id)
}

pub fn State.has_output(self, id: Id) -> Bool { @outboxes.at(id).text != "" }

pub fn State.take_outbox(edit self, id: Id) -> Outbox {
  replace(edit @outboxes.at_to_edit(id), Outbox {})
}

// Runs the game until the server stops. A tick that panics is dropped, and the next is tried.
pub fn keep_playing() {
  while tasks.sleep(ticks.tick_length) is :woke {
    tasks.isolated(() => {
      shared_state.change(Shared, (shared, tx) => shared.play(edit tx, game => game.tick()))
    }) catch why {
      Log.line("a tick failed: {why}")
    }
  }
}
