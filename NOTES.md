# Notes

## Open questions about the spec
- **Is it repeating when somebody shouts, as their own idea, a rule that's already going round?**
  Taken as yes, even if they hadn't heard it or put it in other words. It comes out in its first
  wording and keeps its age. Otherwise anyone could make a rule newer by rewording it, and two
  children could know the same rule and not share it.
- **What does `unless` do?** It counts as a condition, and where it's met the rule says nothing. So
  "anyone on the grass is safe unless holding a ball" has two conditions, and doesn't say that a
  child with a ball is unsafe.
- **Can a rule be padded to give it more conditions?** Taken as no. A shout is refused if one of its
  conditions adds nothing, as in "on the grass unless on the sand", or if it could never apply.
- **When do rules conflict?** When both apply to the child in question and say opposite things, such
  as "is safe" and "is not safe".

## Rules that must always hold
1. Nobody is bound by a rule they haven't heard. A meeting is settled only by rules that both
   children know.
2. Among shared rules that conflict, the one with more conditions wins, and then the newer one.
3. Repeating a rule never changes its wording or makes it newer.
4. A shout costs breath, and is adopted by everyone in earshot and by nobody else.
5. When I meet somebody, I'm told which rule prevailed, and it's the one that really did.
6. The game never stops: somebody is always It, and no ball is ever lost, whoever leaves or stalls.
