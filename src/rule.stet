// What a rule means, apart from its words.

pub type Surface = tarmac | grass | sand | climbing_frame
pub type Gait = still | running | hopping

// All that a rule can ask about a child.
pub data Situation { surface: Surface, gait: Gait, has_ball: Bool, is_out_of_breath: Bool }

pub table Fact      | words: Str {
  on_tarmac         | "on the tarmac"
  on_grass          | "on the grass"
  on_sand           | "on the sand"
  on_climbing_frame | "on the climbing frame"
  standing_still    | "standing still"
  running           | "running"
  hopping           | "hopping"
  holding_ball      | "holding a ball"
  out_of_breath     | "out of breath"
}

pub fn Situation.shows(self, fact: Fact) -> Bool {
  match fact {
    :on_tarmac => @surface == :tarmac
    :on_grass => @surface == :grass
    :on_sand => @surface == :sand
    :on_climbing_frame => @surface == :climbing_frame
    :standing_still => @gait == :still
    :running => @gait == :running
    :hopping => @gait == :hopping
    :holding_ball => @has_ball
    :out_of_breath => @is_out_of_breath
  }
}

// What a meeting has to decide about one of the two children. The usual answer stands if no rule
// that they share says anything.
pub table Question | usual_answer: Bool | yes_words: Str   | no_words: Str {
  can_tag          | true               | "can tag"        | "cannot tag"
  is_safe          | false              | "is safe"        | "is not safe"
  keeps_ball       | false              | "keeps the ball" | "must hand over the ball"
}

// The challenger is the child who wants something from the other: a tag, or their ball.
pub fn Question.is_about_challenger(self) -> Bool { self == :can_tag }

// "Unless hopping" and "not hopping" are both `Condition { fact: :hopping, is_true: false }`.
pub data Condition { fact: Fact, is_true: Bool }

// A rule gives `answer` to `question` for a child who meets all of its conditions, which are in the
// order of Fact. Unequal Terms can still be one rule, so compare them by `means_the_same_as`.
pub data Terms { question: Question, answer: Bool, conditions: List<Condition> }

pub fn Terms.new(question: Question, answer: Bool, conditions: [Condition]) -> Terms {
  Terms { question, answer, conditions: conditions.sorted_by(condition => Int(condition.fact)) }
}

pub fn Terms.applies_to(self, situation: Situation) -> Bool {
  @conditions.all(condition => situation.shows(condition.fact) == condition.is_true)
}

pub spec fn covers(terms: Terms, situation: Situation) -> Bool {
  every condition in terms.conditions { situation.shows(condition.fact) == condition.is_true }
}

// They give the same answer to the same question, about exactly the same children.
pub spec fn mean_the_same(a: Terms, b: Terms) -> Bool {
  a.question == b.question
    and a.answer == b.answer
    and every situation: Situation { covers(a, situation) == covers(b, situation) }
}

// "Standing still" means the same as "unless running or hopping", though it has fewer conditions.
pub fn Terms.means_the_same_as(self, other: Terms) -> Bool {
  claim result == mean_the_same(self, other)

  @question == other.question
    and @answer == other.answer
    and all_situations.all(situation => @applies_to(situation) == other.applies_to(situation))
}

pub type Flaw = never_applies | padded(Fact)

// More conditions make a rule stronger, so each has to narrow it.
pub fn Terms.flaw(self) -> Flaw? {
  situations = situations_for(@question)
  reach = situations.count(situation => @applies_to(situation))
  if reach == 0 { return :never_applies }
  for at in 0..@conditions.size {
    var wider = copy self
    left_out = wider.conditions.remove(at)
    if situations.count(situation => wider.applies_to(situation)) == reach {
      return :padded(left_out.fact)
    }
  }

  none
}

// Every situation in which a question can be asked.
pub fn situations_for(question: Question) -> List<Situation> {
  all_situations.filter(situation => question != :keeps_ball or situation.has_ball)
}

const all_situations = list_situations()

fn list_situations() -> List<Situation> {
  var situations = List<Situation>()
  for surface in Surface.all {
    for gait in Gait.all {
      for has_ball in [false, true] {
        for is_out_of_breath in [false, true] {
          situations.push(Situation { surface, gait, has_ball, is_out_of_breath })
        }
      }
    }
  }

  situations
}
