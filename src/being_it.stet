// Keeps the game of tag going, whoever goes home or won't run.
part of playground

const its = 3  // One couldn't cover so much ground.
const longest_turn_as_it = 90 * second

spec fn Playground.it_count(self) -> Int { @children.count(each => each.is_it()) }

spec fn Playground.computer_count(self) -> Int { @children.count(each => each.mind != :player) }

// Three children are It, and there are two dozen computer-run ones to take over.
spec fn Playground.is_going(self) -> Bool { @it_count() == 3 and @computer_count() == 24 }

// `retiring` is how many Its are about to stop, and need replacing too.
fn Playground.fill_vacancies(edit self, retiring: Size = 0) {
  claim @computer_count() == (old self).computer_count()
  claim if @computer_count() >= 3 + retiring {
    @it_count() == max((old self).it_count(), 3 + retiring)
  }

  // Only a computer-run child is made It without a tag, and no turn starts over.
  claim @children.size == old @children.size and every i, was in old @children {
    if was.mind == :player or was.is_it() { @children[i].it_since == was.it_since }
  }

  while @children.count(each => each.is_it()) < its + retiring {
    invariant (old self).it_count() <= @it_count() <= max((old self).it_count(), 3 + retiring)

    proof some_child_can_take_over(@children)
    candidates = @children.filter(each => each.mind != :player and not each.is_it())
    at = @position_of(@rng.choice(candidates.map(each => each.id)) else return)
    @children[at].become_it(@now)
    for id in @ids_in_earshot(@children[at].spot) {
      @tell(id, "{@children[at].name} takes a turn as It.")
    }
  }
}

fn is_tired(one: Child, now: Int) -> Bool {
  one.it_since is some(since) and now - since >= longest_turn_as_it
}

fn Playground.relieve_tired_its(edit self) {
  claim if (old self).is_going() { @is_going() }

  // A turn as It ends after 90 seconds, which is 180 ticks, and no sooner.
  claim @children.size == old @children.size and every i in 0..@children.size {
    if (old self).is_going() and (old @children)[i].it_since is some(since) {
      if @now - since < 180 { @children[i].it_since == since } else { not @children[i].is_it() }
    }
  }

  // Replacements are picked first, so that a tired child can't be one of them.
  now = @now
  retiring = @children.count(each => is_tired(each, now))
  prove retiring <= @it_count()
  @fill_vacancies(retiring)
  prove @children.count(each => is_tired(each, now)) == retiring
  spec filled = self
  for at in 0..@children.size {
    invariant @it_count()
      == filled.it_count() - filled.children[..at].count(each => is_tired(each, now))
    invariant every i, was in filled.children {
      @children[i].it_since == if i < at and is_tired(was, now) { none } else { was.it_since }
    }

    if is_tired(@children[at], now) {
      @children[at].it_since = none
      @tell(@children[at].id, "You've been It long enough, and somebody else takes a turn.")
    }
  }
}

proof fn some_child_can_take_over(children: [Child]) {
  claim if children.count(each => each.is_it()) < children.count(each => each.mind != :player) {
    any each in children { each.mind != :player and not each.is_it() }
  }
}
