# Notes

## Rules that must always hold
1. Nobody is bound by a rule they haven't heard. A meeting is settled only by rules that both
   children know.
2. Among shared rules that conflict, the one with more conditions wins, and then the newer one.
3. Repeating a rule never changes its wording or makes it newer.
4. A shout costs breath, and is adopted by everyone in earshot and by nobody else.
5. When I meet somebody, I'm told which rule prevailed, and it's the one that really did.
6. The game never stops: somebody is always It, and no ball is ever lost, whoever leaves or stalls.
7. Leaving and coming back never gives a player more breath than standing still for that time would
   have.
8. Nobody on the playground is called You, It, Nobody, Somebody, Anybody, Anyone, Everybody or
   Everyone, in any case.
9. No connection keeps a seat for over a minute without joining the game.
10. A forecast is what would really happen if we met as we are, by the same rules. Its advice, taken
    at once, turns it my way, and one tick of my own breath can't undo that.
11. No forecast, advice or trace shows me the number or words of a rule that I haven't heard, and no
    such rule shapes a forecast or advice.
12. `ask`, `look` and `trace` change nothing in the game, and nobody else is told of them.
13. A repeat that's held back changes nothing in the game, and nobody else is told of it.
14. A shout or repeat that would teach somebody, even if that's only me, is never held back, and
    costs its usual breath.
15. I never come to hold a ball except while I'm fetching or chasing.
16. An It who is chasing me never reaches me unwarned, unless I've only just stopped being It.

## Other rules
- A name is 2 to 12 letters, in any case, and can't be one that a child on the playground has.
  It may contain a refused word, as Kitty does. `quit` in place of a name ends the connection.
- A player starts at the gate with no rules and no score, and loses both on leaving.
- `go` reads only its last word, as in `go to the castle`, or its last two if both are directions,
  as in `go north west`.
- My gait follows each command at once. Unless I'm hopping, I'm running if my order has a step for me
  in the next tick, and otherwise standing still: after `stop`, a `drop` that ends a fetch, a `go` into
  the fence, a `flee` with no It in earshot, or any order while I can't move.
- `nobody` reverses a rule's effect. `anybody`, `everyone`, `everybody`, `who is`, `when`, `while`,
  `can't` and `isn't` are understood too. A rule's wording is kept in lower case, without punctuation.
- `unless` counts as a condition, and where it's met the rule says nothing. So "anyone on the grass is
  safe unless holding a ball" has two conditions, and doesn't say that a child with a ball is unsafe.
- Padding is refused: a condition that adds nothing, as in "on the grass unless on the sand". So is a
  rule that could never apply.
- A long wording that's shouted first keeps its count. "Unless running or hopping" counts as two
  conditions, though "standing still" says it in one.
- Rules conflict when both apply and give opposite answers to one question, such as "is safe" and
  "is not safe".
- Shouting a rule that's going round is a repeat, in any words, and even if the shouter hadn't heard
  it. Two rules are the same if they say the same thing about exactly the same children.
- A repeat costs as much breath as the rule's first shout did, whatever words it's put in. Those who
  knew the rule aren't shown it again.
- A player's repeat of a rule that they've heard, by `repeat` or `shout`, is held back if it's news
  to nobody in earshot, however little breath they have. The exception is the very repeat that `ask`
  would now advise against some child in earshot. Any other is held back, even if it would turn a
  meeting too.
- Breath comes back at 6 a second while standing still, and otherwise at 2. A computer-run child
  arrives with all 100.
- Children never forget. A rule dies out when the last child who knows it leaves, and can then be
  shouted as a new one.
- "Can tag" doesn't let a child tag who isn't It. A tag has to pass that question and then "is safe",
  and rules about one never conflict with rules about the other.
- A meeting needs something at stake. Two Its don't meet, and nobody takes a ball from It. The same
  two children don't meet again for 6 seconds.
- A player who is fetching or chasing grabs for any ball within a step, whichever ball or child
  they're after. One who isn't has no meeting over it, so no pause starts.
- Only the two who meet are told why. Others in earshot see just a tag, or a ball changing hands.
- Advice may name a rule that the other child knows, or one about something else, if it's being out
  of breath that turns the meeting.
- A bare `ask` or `insist` picks its child even if that meeting would go my way and another wouldn't,
  as when two Its are chasing me and I'm safe only from the nearer.
- Warnings, and their distances and forecasts, go by where we are once everybody has moved in a tick.
  They come before that tick's meetings. An It who is still counting to three can be chasing me.
- A warning isn't given again when a meeting outdates its advice.
- The 15 seconds between one-line warnings are counted for me, whichever Its they're about. A warning
  in earshot doesn't start them.
- Three children are It. It runs a third faster, and keeps any ball but can't score with it.
- A new It can't move for 3 seconds, and the tagger starts to flee. A child who loses a ball can't
  move for 2 seconds.
- When It leaves, or has been It for 90 seconds, a different, computer-run child takes over.
- There are eight balls. Only a child who is fetching picks one up. One that scores is thrown in
  again somewhere else, and one whose holder leaves stays where it was.
- A rule scores only if it overturned the usual outcome or beat another rule, and only while its
  author is playing. A meeting between places counts for the one nearest the child who is caught, or
  who has the ball.
- The nearest place, for scores, `look`, `who` and `trace`, is the one that takes the fewest steps to
  set foot in, with ties in the order that `go` lists them. `go` heads for a place's middle.
- A computer-run child who runs for safety heads for the nearest middle of a place, even if another
  place's edge is nearer.
- A computer-run child goes home after 3 to 15 minutes, and a newcomer who has heard nothing comes in.
- A tick that fails is logged and undone, and the next is tried.
- The server holds 100 connections. It drops one that sends a line over 512 bytes, falls 64 KB behind,
  or is silent for 30 minutes after joining.
- When it's full, a newcomer may take the seat of a connection that hasn't sent a whole line, usually
  once that one has had 5 seconds. It's told that the playground is full.
- A connection that's sent away before it has joined, and is still sending, takes up to half a second
  more to close, so that it gets its last line.
