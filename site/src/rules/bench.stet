// The bench holds one round while it's played, and then while its answer is shown.
import ./looks { Factor, Look }
import ./polish { Step, first_step, last_step }
import ./rounds { Attempt, Round }

pub data Pebble { look: Look, step: Step }

pub type Bench {
  pub readonly round: Round,
  pub readonly yours: Pebble,
  pub readonly has_tumbled: Bool = false,
  pub readonly answer: Step? = none,
}
  // Until it's answered, the player's pebble wears exactly the round's disguise.
  claim if @answer is none { @yours.look == @round.yours }
  // It never wears a shape, color or light that the round didn't have.
  claim @yours.look.shape == @round.yours.shape or @yours.look.shape == @round.reference.shape
  claim @yours.look.color == @round.yours.color or @yours.look.color == @round.reference.color
  claim @yours.look.light == @round.yours.light or @yours.look.light == @round.reference.light
  // Until the tumbler has moved, it's at one end of the range, which says nothing about the match.
  claim if @answer is none and not @has_tumbled {
    @yours.step == first_step or @yours.step == last_step
  }

pub fn Bench.new(round: Round) -> Bench {
  // A round never starts out solved, or with its answer showing.
  claim result.yours.step != round.target and not result.has_tumbled
  claim result.round == round and result.disclosed_target() is none

  Bench { round, yours: Pebble { look: round.yours, step: round.start.step } }
}

// Shows an answer, with both pebbles in the same shape, color and light.
pub fn Bench.revealing(attempt: Attempt) -> Bench {
  claim result.yours == Pebble { look: result.reference().look, step: attempt.answer }
  claim result.attempt() == attempt

  yours = Pebble { look: attempt.round.reference, step: attempt.answer }
  Bench { round: attempt.round, yours, answer: attempt.answer }
}

pub fn Bench.reference(self) -> Pebble { Pebble { look: @round.reference, step: @round.target } }

// The reference's step, once the player may be told it.
pub fn Bench.disclosed_target(self) -> Step? {
  claim (result is none) == (@answer is none)
  claim if result is some(step) { step == @reference().step and not @can_answer() }

  if @answer is none { none } else { @round.target }
}

pub fn Bench.attempt(self) -> Attempt? { Attempt { round: @round, answer: try @answer } }

// The tumbler goes on working after an answer, so that the player can find what they missed.
pub fn Bench.tumble_to(edit self, wanted: Int) {
  claim if first_step <= wanted <= last_step { @yours.step == wanted }
  claim @answer == old @answer and @round == old @round and @yours.look == old @yours.look

  step = polish.nearest_step(wanted)
  if step != @yours.step { @has_tumbled = true }
  @yours.step = step
}

// The starting step is never right, so an answer without any tumbling can only be a slip.
pub fn Bench.can_answer(self) -> Bool { @has_tumbled and @answer is none }

pub fn Bench.call_match(edit self) -> Attempt? {
  claim (result is not none) == old @can_answer()
  claim if result is none { self == old self }
  claim if result is some(attempt) {
    attempt == Attempt { round: old @round, answer: old @yours.step }
      and self == Bench.revealing(attempt)
  }

  if not @can_answer() { return none }
  attempt = Attempt { round: @round, answer: @yours.step }
  self = Bench.revealing(attempt)
  attempt
}

pub fn Bench.is_wearing(self, factor: Factor) -> Bool {
  @yours.look.differs_in(@round.reference, factor)
}

// After an answer, this puts one of the round's differences back, or takes it away again.
pub fn Bench.toggle(edit self, factor: Factor) {
  claim @yours.step == old @yours.step and @answer == old @answer and @round == old @round
  claim if @answer is not none and @round.yours.differs_in(@round.reference, factor) {
    @is_wearing(factor) != old @is_wearing(factor)
  }

  claim every other: Factor {
    other == factor or not @yours.look.differs_in(old @yours.look, other)
  }

  if @answer is none { return }
  source = if @is_wearing(factor) { @round.reference } else { @round.yours }
  @yours.look = @yours.look.borrowing(factor, source)
}

// While a trial is being played, the two pebbles on the bench differ in just its suspect's factor.
pub proof fn trial_shows_one_difference(bench: Bench) {
  claim if bench.answer is none and bench.round.kind is :trial(suspect, _) {
    (reference, yours) = (bench.reference().look, bench.yours.look)
    (reference.shape != yours.shape) == (suspect is :bumps | :facets)
      and (reference.color != yours.color) == (suspect is :darkness | :speckles)
      and (reference.light != yours.light) == (suspect is :cloud | :sunset)
  }
}

spec fn tumbled(bench: Bench, wanted: Step) -> Bench {
  var after = bench
  after.tumble_to(wanted)
  after
}

// Whatever the player has done, the tumbler can still reach the match, with room on either side.
pub proof fn match_is_in_reach(bench: Bench) {
  claim tumbled(bench, bench.round.target).yours.step == bench.reference().step
  claim first_step + 4 <= bench.reference().step <= last_step - 4
}

// However a player got to the match, they're never kept from giving it as their answer.
pub proof fn match_can_be_answered(bench: Bench) {
  claim if bench.answer is none and bench.yours.step == bench.round.target { bench.can_answer() }
}
