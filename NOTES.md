# Notes

## Rules that must always hold
1. Nobody is bound by a rule they haven't heard. A meeting is settled only by rules that both children
   know. A rule that I haven't heard never shapes my forecast or advice, and no forecast, advice or
   trace shows me its number or words.
2. Among shared rules that conflict, the one with more conditions wins, and then the newer one.
3. Repeating a rule never changes its wording or makes it newer.
4. A shout costs breath, and is adopted by everyone in earshot and by nobody else. A shout or repeat
   that would teach somebody, even if that's only me, is never held back, and costs its usual breath.
5. When I meet somebody, I'm told which rule prevailed, and it's the one that really did.
6. The game never stops: somebody is always It, and no ball is ever lost, whoever leaves or stalls.
7. Leaving and coming back never gives a player more breath than standing still for that time would
   have.
8. Nobody on the playground is called You, It, Nobody, Somebody, Anybody, Anyone, Everybody or
   Everyone, in any case.
9. No connection keeps a seat for over a minute without joining the game.
10. A forecast is what would really happen if we met as we are, by the same rules. Its advice, taken
    at once, turns it my way, and one tick of my own breath can't undo that.
11. `ask`, `look`, `trace` and a repeat that's held back change nothing in the game, and nobody else is
    told of them.
12. I never come to hold a ball except while I'm fetching or chasing.
13. An It who is chasing me never reaches me unwarned, unless I've only just stopped being It.

## Other rules
These are the ones that neither SPEC.md nor README.md gives.

### Coming and going
- A name is 2 to 12 letters, in any case, and can't be one that a child on the playground has. It may
  contain a refused word, as Kitty does. `quit` in place of a name ends the connection.
- A player starts at the gate with no score, and loses their score and their rules on leaving.
- A computer-run child goes home after 3 to 15 minutes, and a newcomer comes in with all their breath.
- The server drops a connection that sends a line over 512 bytes, falls 64 KB behind, or is silent for
  30 minutes after joining.
- When the server is full, a newcomer may take the seat of a connection that hasn't sent a whole line,
  usually once that one has had 5 seconds. It's told that the playground is full.
- A connection that's sent away before it has joined, and is still sending, takes up to half a second
  more to close, so that it gets its last line.

### Moving
- `go` reads only its last word, as in `go to the castle`, or its last two if both are directions, as in
  `go north west`. It heads for a place's middle.
- A bare `chase` picks the nearest child who isn't It and whom I haven't just met, even if they have no
  ball.
- Unless I'm hopping, a command leaves me running if my order has a step for me in the next tick, and
  otherwise standing still: after `stop`, a `drop` that ends a fetch, a `go` into the fence, a `flee`
  with no It in earshot, or any order while I can't move. An order that ends during a tick, as when I
  reach a place, leaves my gait as it was until the next tick.
- Breath comes back at 6 a second while standing still, and otherwise at 2.
- The nearest place, for scores, `look`, `who` and `trace`, is the one that takes the fewest steps to
  set foot in, with ties in the order that `go` lists them. But a computer-run child who runs for safety
  picks the place with the nearest middle, unless they're in one already.

### Shouted rules
- `nobody` reverses a rule's effect. `anybody`, `everyone`, `everybody`, `who is`, `when`, `while`,
  `can't` and `isn't` are understood too. A rule's wording is kept in lower case, without punctuation.
- Each exception after `unless` counts as a condition, so "unless running or hopping" has two, though
  "standing still" says it in one. Where an exception is met, the rule says nothing: "anyone is safe
  unless holding a ball" doesn't say that a child with a ball is unsafe.
- A rule that could never apply is refused, as is one with padding, such as "on the grass unless on the
  sand".
- Rules conflict when both apply and give opposite answers to one question, such as "is safe" and "is
  not safe". A tag has to pass "can tag" and then "is safe", which are separate questions. "Can tag"
  doesn't let a child tag who isn't It.
- A shout of a rule that's going round is a repeat even if the shouter hadn't heard it. Those who knew
  the rule aren't shown it again. Once a rule has died out, it can be shouted as a new one.
- A repeat is held back however little breath I have, and even if it would turn a meeting as well as the
  advised one would.

### Meetings, It and balls
- Two Its don't meet, and nobody takes a ball from It. The same two children don't meet again for 6
  seconds.
- A player who is fetching or chasing grabs for any ball within a step, whichever ball or child they're
  after. One who isn't has no meeting over it, so no pause starts.
- Only the two who meet are told why. Others in earshot see just a tag, or a ball changing hands.
- A new It can't move for 3 seconds, and the tagger starts to flee. A child who loses a ball can't move
  for 2 seconds.
- It runs a third faster, and keeps any ball but can't score with it.
- When It leaves or their turn is up, a different, computer-run child takes over, and those in that
  child's earshot are told.
- Only a child who is fetching picks up a loose ball. One that scores is thrown in again somewhere else,
  and one whose holder leaves stays where it was.
- For a rule's score, a meeting counts for the place nearest the child who is caught, or who has the
  ball.

### Advice and warnings
- Advice may name a rule about something else, if it's being out of breath that turns the meeting.
- A bare `ask` or `insist` picks its child even if that meeting would go my way and another wouldn't,
  as when two Its are chasing me and I'm safe only from the nearer.
- A warning goes by where we are once everybody has moved in a tick, and isn't given again when a
  meeting outdates its advice. An It who is still counting to three can be chasing me.
- A warning in earshot doesn't start the 15 seconds between one-line warnings.
