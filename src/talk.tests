// These tests run a server with a single seat, on a simulated network and clock.
import server/scenarios { wait, write_bytes }

with scenarios

fn serve_one_seat() -> u8 {
  with Shared = state.new(1) {
    _ = listener.serve(
      "127.0.0.1",
      scenarios.port,
      listener.Options { ..options, max_connections: 1 },
      _ => {},
      connection => handle_connection(edit connection),
      send_goodbye,
    )
  }

  0
}

// What a connection can send without joining. It never reads the answers.
table Stall      | text: Str | times: Int {
  nothing        | ""        | 1
  blank_line     | "\n"      | 1
  confusing_name | "you\n"   | 1
  half_a_line    | "?"       | 1
  flood          | "\n"      | 3000
}

type Second = Int where 0 <= it < 60

// Sends each stall at its second. In the last half second it sends `last`, and from then on a
// trickle, which keeps a closing connection open for as long as the server allows.
fn expect_seat_is_freed(stalls: [(Second, Stall)], last: Str) {
  scenarios.run(serve_one_seat, () => {
    staller = net.connect("127.0.0.1", scenarios.port)
    _ = Net.write_some(staller, "\n")  // A newcomer can take the seat of one who has sent no line.
    for tenth in 0..607 {
      for (second, stall) in stalls {
        if tenth == 10 * second { _ = Net.write_some(staller, stall.text.repeat(stall.times)) }
      }

      if tenth >= 595 {
        _ = Net.write_some(staller, if tenth == 595 { last } else { "?" })
      }

      wait(100ms)
    }

    expect write_bytes("ann", "ann\n", 200ms).bytes().utf8_lossy().contains("Welcome, Ann.")
  })
}

test "whatever a connection sends, its seat is free once its minute is up" (
  stalls: List<(Second, Stall)>,
) {
  expect_seat_is_freed(stalls, "")
}

test "a connection that ends at the last moment can't keep its seat by closing slowly" {
  expect_seat_is_freed([(50, each(Stall.all))], each("", "quit\n", "?".repeat(600)))
}

test "a newcomer can take the seat of a connection that has sent nothing for five seconds" {
  scenarios.run(serve_one_seat, () => {
    _ = write_bytes("silent", "", 200ms)
    wait(5s)
    expect write_bytes("ann", "ann\n", 200ms).bytes().utf8_lossy().contains("Welcome, Ann.")
    expect write_bytes("silent", "", 200ms).bytes().utf8_lossy()
      == "The playground is full. Try again later.\n"
  })
}
