// Keeps the game of tag going, whoever goes home or won't run.
part of playground

const its = 3  // One couldn't cover so much ground.
const longest_turn_as_it = 90 * minute / 60

spec fn Playground.it_count(self) -> Int { @children.count(each => each.is_it()) }

spec fn Playground.computer_count(self) -> Int { @children.count(each => each.mind != :player) }

// Three children are It, and there are two dozen computer-run ones to take over.
spec fn Playground.is_going(self) -> Bool { @it_count() == 3 and @computer_count() == 24 }

// Only a computer-run child is made It without a tag.
fn Playground.fill_vacancies(edit self) {
  claim @computer_count() == (old self).computer_count()
  claim if @computer_count() >= 3 { @it_count() == max((old self).it_count(), 3) }

  while @children.count(each => each.is_it()) < its {
    invariant (old self).it_count() <= @it_count() <= max((old self).it_count(), 3)

    proof some_child_can_take_over(@children)
    candidates = @children.filter(each => each.mind != :player and not each.is_it())
    at = @position_of(@rng.choice(candidates.map(each => each.id)) else return)
    @children[at].become_it(@now)
    for id in @ids_in_earshot(@children[at].spot) {
      @tell(id, "{@children[at].name} takes a turn as It.")
    }
  }
}

fn Playground.relieve_tired_its(edit self) {
  claim if (old self).is_going() { @is_going() }

  // A turn as It ends after 90 seconds, and no sooner.
  claim @children.size == old @children.size and every i in 0..@children.size {
    if (old self).is_going() and (old @children)[i].it_since is some(since) {
      if @now - since < 180 { @children[i].it_since == since } else { not @children[i].is_it() }
    }
  }

  for at in 0..@children.size {
    if @children[at].it_since is some(since) and @now - since >= longest_turn_as_it {
      @children[at].it_since = none
      @tell(@children[at].id, "You've been It long enough, and somebody else takes a turn.")
    }
  }

  @fill_vacancies()
}

proof fn some_child_can_take_over(children: [Child]) {
  claim if children.count(each => each.is_it()) < children.count(each => each.mind != :player) {
    any each in children { each.mind != :player and not each.is_it() }
  }
}
