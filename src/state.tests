test "a player who falls too far behind is told so, and the others lose nothing" {
  var state = State { game: Playground(1) }, tx = Tx.for_test()
  slow = state.join("Ann") else panic("the name is free")
  quick = state.join("Bob") else panic("the name is free")
  line = "x".repeat(1023)
  for _ in 0..100 {
    state.play(edit tx, game => {
      for id in [slow, quick] { game.tell(id, line) }
    })

    expect state.take_outbox(quick) == Outbox { text: "{line}\n" }
  }

  text = "{"{line}\n".repeat(64)}You fell too far behind.\n"
  expect state.take_outbox(slow) == Outbox { text, is_last: true }
}
