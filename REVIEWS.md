# Reviews
The owner has settled every question in the two reviews below. The first review's 1, 3 and 4 and the
second's 1 and 2 have been mended, and the rest stand as they are.

## 2027-01-07, at 3aabfc8
**No bug found.**

### What was tried
- **On the built server:** odd names and commands, bad bytes, half a line, a half-closed connection,
  a player who never reads, a 101st connection, a shutdown and a restart.
- **The largest game:** 99 players shouted all 4,410 rules. With 98 of them then flooding `look` or
  `repeat`, the game ran about a tenth slower, and a reply took at most 0.32 s.
- **Three two-hour games** of 12 random players, against a separate model that reads only the rules'
  words. It agreed with some 32,000 forecasts, 30,000 explained conflicts and 9,000 shouts, and no
  player was shown a rule that they hadn't heard. A day's game with no players ran without a panic.

### For the owner to decide
Each of these was seen, and could hurt a player. README.md or NOTES.md allows for all but 4.
In 1 to 6, Ann stands still on the grass, Bob is It and in earshot, and a rule is known to all unless
it says otherwise.

1. **Advice can be sure to fail.** The rules are 1, "anyone out of breath is safe", and 2, "anyone
   keeps the ball". Ann has 57 breath, and Bob is chasing her from 2 steps. She's advised to repeat 2,
   does so at once, has 27 left, and is told "You would be safe." On the very next tick she has 30, and
   is tagged. Breath comes back before children meet, so with 29 left such advice can never work, and
   with 27 or 28 it can't if she stays still. Should advice allow for that tick? Likewise, straight
   after `stop` a forecast still counts her as running: under "anyone running is safe", she's told
   "You stand still.", then "You would be safe.", and is tagged on the next tick.
2. **A repeat that's news to nobody can still cost breath, by advice that the player never saw.**
   This is the open question in NOTES.md, and the ticket makes no such exception. The rules are 1,
   "anyone is safe unless out of breath", and 2, "anyone out of breath keeps the ball". Ann has a ball
   and 50 breath, and is safe from Bob. Cat is 7 steps off with no ball. `repeat 2` is the advice
   against Cat, so it answers "Everyone in earshot knew it. Breath: 10.", and now Bob would tag her.
   Should the exception need `insist`, or advice that she was shown?
3. **A bare `insist` may not take the warning's advice,** though `help` offers it for that. Only Ann
   has heard rule 1, "anyone is safe". Bob sets off from 5 steps, and the warning says "To turn it:
   repeat 1". Cat is 3 steps off with a ball, so `insist` answers "That would go your way already.",
   without saying that it means Cat, and Bob tags Ann. Should it pick the It of a warning first?
4. **It can come with no warning.** One It sets off after Ann from 48 steps, and she's warned. A tick
   later another sets off from 5 steps, and tags her with no warning or advice, though a repeat would
   have saved her. A player is warned at most once in 15 seconds, and never of an It who is a player.
   Neither README.md nor NOTES.md says so.
5. **"Nobody is safe unless on the grass" doesn't make the grass safe.** Ann pays 40 breath for it,
   and her forecast is "Bob would tag you. No rule that you both know applies."
6. **A wording that Ann never heard sets her rule's price and strength.** Far away, somebody shouts
   "anyone is safe unless on the tarmac or on the sand or on the climbing frame". Her "anyone on the
   grass is safe" then costs 60 and not 40, and beats Bob's newer "anyone on the grass and standing
   still is not safe" by 3 conditions to 2.
7. **One person can take all 100 seats** from one address, and the next connection is told that the
   playground is full. Their players can pool their breath too: 99 of them shouted every possible rule
   in about 8 minutes, which leaves nobody a new one to shout or score with.

## 2027-01-07, at 654138c
**No bug found.** This review looked where the one above didn't: at balls, scores, places, timing, and
a server that has been up for a while.

### What was tried
- **Half an hour of real silence.** A silent player and one who left half a line were both called home
  after 30 minutes, though the game kept sending them news. One who sent blank lines stayed.
- **Coming and going.** For four minutes, 90 clients fought over names, split their commands across
  packets, and left by `quit`, a close or a reset. All 2,383 samples of `who` had three Its, 24
  computer-run children and no name twice. After 20,000 joins and 1.5 million commands, another server
  still used about 3 MB.
- **Input that looks like something else:** names such as `GET` and `TRACE`, telnet's opening bytes, a
  byte at a time, and extreme seeds and page numbers.
- **Timing and scores,** tick by tick, through four simulated hours with 8 random players and 18,348
  meetings: speeds, breath, a new It's count, the 90-second turn, the pause between meetings, and that
  a player is told of every point.
- **An old playground.** In two games of 12 simulated hours, balls kept being scored, and 23 to 32 rules
  were going round. At 0, 1, 4 and 12 hours, a player's one shout had reached most children within
  200 seconds in 140 of 144 trials. In the two failures that were followed up, its only hearers were
  about to go home.

### For the owner to decide
Each of these was seen, and could cost a player a tag, a ball or points. The seven above still stand.

1. **A player can't refuse a ball, even when it costs them their safety.** Everyone knows the spec's
   rule, "anyone on the grass is safe unless holding a ball". Ann stands on the grass after `stop`, and
   Bob is It and chasing her from 2 steps. `ask bob` says "You would be safe." Cat runs by with a ball,
   and in one tick Ann reads "You take Cat's ball!" and "Bob tags you.", with no time to `drop` it.
   It isn't rare: in 100 games where she shouted that rule at the meadow and then did nothing, for ten
   minutes or until tagged, she took a ball in 62, and was tagged with one in 24. README.md allows it,
   but a loose ball is only picked up after `fetch`. Should a grab need `fetch` or `chase` too?
2. **The "nearest" place can be 10 steps off, when another is 1 step off.** At column 54, row 30,
   counting from 0, the orchard's grass is the next step east. `look` says "You're near the slide", and
   a meeting there scores as "Word has reached the slide". Distance is counted to a place's middle, as
   `go` counts it, and not to its edge. So 282 of the 2,273 spots between places count for a place whose
   edge isn't the nearest, in scores, `who` and `trace`. Is that what NOTES.md's "the nearest one" means?
3. **When two children grab for one ball, the one who joined later gets it.** Three children stand on
   one spot, with no rules, and one has a ball. In a single tick the earlier of the other two reads
   "You take Cat's ball!" and then "Bob takes your ball!". That held whichever of them began with it,
   so staying in the game is a handicap. Should a ball change hands only once in a tick?
4. **A bare `chase` can pick a child who has nothing to take.** Ann isn't It. Bob is 2 steps off with no
   ball, and Cat is 3 steps off with one. `chase` answers "You run after Bob.", and in the next 30
   seconds nothing happens. `help` says that it's "to take their ball", and a bare `ask` or `insist`
   picks a child with something at stake. Should `chase` too?
5. **A rule can score without changing how a meeting ends.** All know 1, "nobody can tag", Dan's 2,
   "anyone can tag", and 3, "anyone is safe". Bob catches Ann, who is safe, and Dan gets 3 points for
   rule 2. That fits NOTES.md, since 2 beat 1, but README.md says that a rule scores when it "decides"
   a meeting. Which is meant?
