# Reviews

## 2027-01-07, at 3aabfc8
**No bug found.**

### What was tried
- **On the built server:** odd names and commands, bad bytes, half a line, a half-closed connection,
  a player who never reads, a 101st connection, a shutdown and a restart.
- **The largest game:** 99 players shouted all 4,410 rules. With 98 of them then flooding `look` or
  `repeat`, the game ran about a tenth slower, and a reply took at most 0.32 s.
- **Three two-hour games** of 12 random players, against a separate model that reads only the rules'
  words. It agreed with some 32,000 forecasts, 30,000 explained conflicts and 9,000 shouts, and no
  player was shown a rule that they hadn't heard. A day's game with no players ran without a panic.

### For the owner to decide
Each of these was seen, and could hurt a player. README.md or NOTES.md allows for all but 4.
In 1 to 6, Ann stands still on the grass, Bob is It and in earshot, and a rule is known to all unless
it says otherwise.

1. **Advice can be sure to fail.** The rules are 1, "anyone out of breath is safe", and 2, "anyone
   keeps the ball". Ann has 57 breath, and Bob is chasing her from 2 steps. She's advised to repeat 2,
   does so at once, has 27 left, and is told "You would be safe." On the very next tick she has 30, and
   is tagged. Breath comes back before children meet, so with 29 left such advice can never work, and
   with 27 or 28 it can't if she stays still. Should advice allow for that tick? Likewise, straight
   after `stop` a forecast still counts her as running: under "anyone running is safe", she's told
   "You stand still.", then "You would be safe.", and is tagged on the next tick.
2. **A repeat that's news to nobody can still cost breath, by advice that the player never saw.**
   This is the open question in NOTES.md, and the ticket makes no such exception. The rules are 1,
   "anyone is safe unless out of breath", and 2, "anyone out of breath keeps the ball". Ann has a ball
   and 50 breath, and is safe from Bob. Cat is 7 steps off with no ball. `repeat 2` is the advice
   against Cat, so it answers "Everyone in earshot knew it. Breath: 10.", and now Bob would tag her.
   Should the exception need `insist`, or advice that she was shown?
3. **A bare `insist` may not take the warning's advice,** though `help` offers it for that. Only Ann
   has heard rule 1, "anyone is safe". Bob sets off from 5 steps, and the warning says "To turn it:
   repeat 1". Cat is 3 steps off with a ball, so `insist` answers "That would go your way already.",
   without saying that it means Cat, and Bob tags Ann. Should it pick the It of a warning first?
4. **It can come with no warning.** One It sets off after Ann from 48 steps, and she's warned. A tick
   later another sets off from 5 steps, and tags her with no warning or advice, though a repeat would
   have saved her. A player is warned at most once in 15 seconds, and never of an It who is a player.
   Neither README.md nor NOTES.md says so.
5. **"Nobody is safe unless on the grass" doesn't make the grass safe.** Ann pays 40 breath for it,
   and her forecast is "Bob would tag you. No rule that you both know applies."
6. **A wording that Ann never heard sets her rule's price and strength.** Far away, somebody shouts
   "anyone is safe unless on the tarmac or on the sand or on the climbing frame". Her "anyone on the
   grass is safe" then costs 60 and not 40, and beats Bob's newer "anyone on the grass and standing
   still is not safe" by 3 conditions to 2.
7. **One person can take all 100 seats** from one address, and the next connection is told that the
   playground is full. Their players can pool their breath too: 99 of them shouted every possible rule
   in about 8 minutes, which leaves nobody a new one to shout or score with.
