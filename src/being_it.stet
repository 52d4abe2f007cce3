// Keeps the game of tag going, whoever goes home or won't run.
part of playground

const its = 3  // One couldn't cover so much ground.
const longest_turn_as_it = 90 * minute / 60

// Only a computer-run child is made It without a tag.
fn Playground.fill_vacancies(edit self) {
  while @children.count(each => each.is_it()) < its {
    candidates = @children.filter(each => each.mind != :player and not each.is_it())
    at = @position_of(@rng.choice(candidates.map(each => each.id)) else return)
    @children[at].become_it(@now)
    for id in @ids_in_earshot(@children[at].spot) {
      @tell(id, "{@children[at].name} takes a turn as It.")
    }
  }
}

fn Playground.relieve_tired_its(edit self) {
  for at in 0..@children.size {
    if @children[at].it_since is some(since) and @now - since >= longest_turn_as_it {
      @children[at].it_since = none
      @tell(@children[at].id, "You've been It long enough, and somebody else takes a turn.")
    }
  }

  @fill_vacancies()
}
