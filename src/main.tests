// These tests run the real main on a simulated network and clock.
import tasks
import server/scenarios { Checkpoint, checkpoint, close, send_sigterm, wait, write_bytes }
import ./ticks

with scenarios

const too_slow = "You took too long to give a name. Bye!\n"

fn with_server(scenario: fn()) {
  scenarios.run(main, settings: ["--listen", "127.0.0.1:8090", "--seed", "1"], scenario)
}

// Sends text on the named connection, which stays open, and returns what arrives straight away.
fn send(connection: Str, text: Str) -> Text {
  write_bytes(connection, text, 200ms).bytes().utf8_lossy()
}

fn join(name: Str) { expect send(name, "{name}\n").contains("Welcome") }

// Waits until a new player at the gate has this much breath, and skips what they were told.
fn rest(name: Str, breath: Int) {
  wait(ticks.tick_length * breath.ceil_div(3))
  _ = send(name, "")
}

test "a new player is told to get their breath, and gets none by coming back" {
  with_server(() => {
    for _ in 0..2 {
      lines = send("ann", "ann\nshout anyone is safe\n").lines()
      expect lines[2].starts_with("Welcome, Ann.")
      expect lines[3]
        == "You ran all the way here, so stand still for a few seconds to get your breath."
      expect lines.has("That takes 30 breath, and you have 0. Stand still to get it back sooner.")
      rest("ann", 30)
      close("ann")
      wait(100ms)
    }
  })
}

test "a player is asked again until their name is good and free" {
  with_server(() => {
    expect send("a", "") == "WHOEVER SHOUTED LAST\nWhat's your name?\n"
    expect send("a", "ann\r\n").starts_with("Welcome, Ann.")
    expect send("b", "a n n\n").ends_with("A name is 2 to 12 letters, from a to z. What's yours?\n")
    expect send("b", "ANN\n") == "That name is taken. What else do they call you?\n"
    expect send("b", "bob\n").starts_with("Welcome, Bob.")
    expect send("a", "who\n").contains("Bob")
  })
}

test "a name that would confuse everyone is refused, and another is waited for" {
  with_server(() => {
    _ = send("a", "")
    for name in ["YOU", "it", "Nobody"] {
      expect send("a", "{name}\n")
        == "That name would confuse everyone. What else do they call you?\n"
    }

    expect send("a", "Kitty\n").starts_with("Welcome, Kitty.")
  })
}

test "quit in place of a name goes home" {
  with_server(() => {
    join("ann")
    _ = send("b", "")
    reply = write_bytes("b", each("Quit\n", "quit\n", " QUIT \r\n"), 200ms)
    expect reply.bytes().utf8_lossy() == "You go home. Bye!\n" and reply.is_closed()
    expect not send("ann", "who\n").contains("Quit")
  })
}

test "of players who ask for one name at once, just one gets it" {
  with_server(() => {
    replies = simulate(only: [], () => tasks.map_index(3, i => send("client-{i}", "ann\n")))
    expect replies.count(reply => reply.contains("Welcome, Ann.")) == 1
    expect replies.count(reply => reply.contains("That name is taken.")) == 2
  })
}

test "a name is free again however its player leaves" {
  with_server(() => {
    join("ann")
    match each("quit", "hang up", "long line") {
      "quit" => expect send("ann", "quit\n").ends_with("You go home. Bye!\n")
      "hang up" => close("ann")
      else => expect send("ann", "{"x".repeat(600)}\n").ends_with("That line is too long. Bye!\n")
    }

    wait(100ms)
    expect send("other", "ann\n").contains("Welcome, Ann.")
  })
}

test "a mistyped command doesn't end the game" {
  with_server(() => {
    join("ann")
    expect send("ann", "\nwoh\n").contains("That isn't a command.")
    expect send("ann", "WHO\n").contains("Ann")
  })
}

test "the game goes on while a player says nothing" {
  with_server(() => {
    join("ann")
    rest("ann", 30)
    expect send("ann", "go south\n").contains("You head south.")  // It's two steps to the fence.
    wait(200ms)
    expect not send("ann", "").contains("You stop at the fence.")
    wait(400ms)
    expect send("ann", "").contains("You stop at the fence.")
  })
}

test "a line may have 512 bytes, and no more" {
  with_server(() => {
    join("ann")
    expect send("ann", "{"x".repeat(512)}\n").contains("That isn't a command.")
    expect send("ann", "{"x".repeat(513)}\n").ends_with("That line is too long. Bye!\n")
  })
}

test "silence is allowed for a minute before a name, and for half an hour after" {
  set_time_limit(120s)
  called_home = "You've been quiet for so long that you're called home. Bye!\n"
  (opening, allowed, goodbye) = each(("", 1m, too_slow), ("ann\n", 30m, called_home))
  with_server(() => {
    _ = send("ann", opening)
    wait(allowed - 2s)
    expect not send("ann", "").contains("Bye!")
    wait(4s)
    expect send("ann", "").ends_with(goodbye)
  })
}

// Waits until this long after `start`.
fn wait_until(start: Checkpoint, time: Duration) {
  wait(time - Duration.from_ms(checkpoint().at - start.at))
}

test "a connection that gives no good name in a minute is sent away" {
  lines: List<(Duration, Str)> = [(20s, "\n"), (40s, "you\n"), (55s, "ann\n")]
  letters = List.filled_by(5, i => (10s * (i + 1), "a"))
  sent = each(lines, letters)
  with_server(() => {
    join("ann")
    start = checkpoint()
    _ = send("b", "")
    for (time, text) in sent {
      wait_until(start, time)
      _ = send("b", text)
    }

    wait_until(start, 58s)
    early = write_bytes("b", "", 200ms)
    expect early.bytes().is_empty() and not early.is_closed()
    wait_until(start, 61s)
    late = write_bytes("b", "", 200ms)
    expect late.bytes().utf8_lossy() == too_slow and late.is_closed()
  })
}

test "a name given at the last moment is as good as any" {
  with_server(() => {
    start = checkpoint()
    _ = send("cat", "")
    wait_until(start, 58s)
    expect send("cat", "Cat\n").starts_with("Welcome, Cat.")
    wait(2m)
    expect send("cat", "who\n").contains("  Cat (")
  })
}

test "a connection that ends before it has joined is told why, once, after its other answers" {
  ending = each("quit", "long line", "shutdown")
  with_server(() => {
    _ = send("a", "")
    (reply, goodbye) = match ending {
      "quit" => (send("a", "it\nquit\n"), "You go home. Bye!\n")
      "long line" => (send("a", "it\n{"x".repeat(600)}\n"), "That line is too long. Bye!\n")
      else => {
        answer = send("a", "it\n")
        send_sigterm()
        (answer + send("a", ""), "The playground is closing. Bye!\n")
      }
    }

    expect reply == "That name would confuse everyone. What else do they call you?\n{goodbye}"
  })
}

test "a player who stops reading is dropped, and holds nobody up" {
  with_server(() => {
    for name in ["ann", "bob"] { join(name) }
    _ = write_bytes("ann", "map\n".repeat(100), 0s)
    expect send("bob", "go south\n").contains("You head south.")
    wait(2s)
    expect send("bob", "who\n").contains("Ann")
    wait(2m)
    expect not send("bob", "who\n").contains("  Ann (")
  })
}

test "players who shout the same rule at once make just one rule" {
  with_server(() => {
    names = ["ann", "bob", "cat"]
    for name in names { join(name) }
    rest("cat", 50)
    replies = simulate(only: [], () => tasks.map(names, name => {
      send(name, "shout anyone out of breath on the sand cannot tag\n") + send(name, "")
    }))

    expect replies.count(reply => reply.contains("You shout rule")) == 1
    expect replies.count(reply => reply.contains("Everyone in earshot has heard rule")) == 2
  })
}

test "of players who repeat a rule to a newcomer at once, just one pays" {
  with_server(() => {
    names = ["ann", "bob"]
    for name in names { join(name) }
    rest("bob", 60)
    shouted = send("ann", "shout anyone can tag\n").cut_text("You shout rule ").1 else ""
    number = shouted.cut(',').0
    join("cat")
    replies = simulate(only: [], () => tasks.map(names, name => {
      send(name, "repeat {number}\n") + send(name, "")
    }))

    expect replies.count(reply => reply.contains("You repeat rule {number},")) == 1
    expect replies.count(reply => reply.contains("so you save your breath.")) == 1
    expect send("cat", "").count("repeats rule {number},") == 1
  })
}

test "players who ask, insist and trace at once each get their own answers, and no others" {
  with_server(() => {
    names = ["ann", "bob", "cat"]
    for name in names { join(name) }
    rest("ann", 30)
    shouted = send("ann", "shout anyone can tag\n").cut_text("You shout rule ").1 else ""
    number = shouted.cut(',').0
    replies = simulate(only: [], () => tasks.map_index(3, i => {
      next = names[(i + 1) % 3]
      send(names[i], "ask {next}\ninsist {next}\ntrace {number}\n") + send(names[i], "")
    }))

    for i, reply in replies {
      expect reply.count("Rules you've both heard") == 1 and reply.count("Heard by") == 1
      expect reply.contains(["Only Bob:", "Only Cat:", "Only Ann:"][i])
      expect reply.count("Nothing is at stake.") == 2
    }
  })
}

test "the example in README.md runs as shown" {
  delay = each(-500ms, 0s, 500ms)  // The server may start a little sooner or later.
  scenarios.run(main, settings: ["--listen", "127.0.0.1:8090", "--seed", "5298"], () => {
    start = checkpoint()
    wait_until(start, 1s + delay)
    join("Ann")
    var transcript = ""
    for (time, line) in [
      (24s, "shout anyone standing still is safe"),
      (39s, "insist"),
      (42s, "quit"),
    ] {
      wait_until(start, time + delay)
      transcript.add(send("Ann", "{line}\n"))
    }

    expect transcript.lines()
      == """
        You shout rule 1, "anyone standing still is safe". Nobody is in earshot. Breath: 60.
        Jude is It, and is after you! (10 steps northeast)
        Jude is It, and is after you! (7 steps northeast)
          Jude would tag you.
          To turn it: repeat 1 (40 breath).
        You repeat rule 1, "anyone standing still is safe". It's news to Jude. Breath: 60.
        Jude catches you, but you're safe.
          What prevails is rule 1, "anyone standing still is safe", which you both know.
        You go home. Bye!
        """.lines()
  })
}

test "a shutdown says goodbye, and doesn't wait for a player" {
  with_server(() => {
    join("ann")
    since = checkpoint()
    send_sigterm()
    expect since.exit_codes() == [0]
    expect checkpoint().at - since.at < 1000
    expect send("ann", "").ends_with("The playground is closing. Bye!\n")
  })
}
