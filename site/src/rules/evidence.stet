// Weighs what one tray's trials say about a suspect. blame.stet explains gaps and pulls.
import ./blame { Blame, Gap }
import ./figures { Ratio }
import ./rounds { Attempt, Miss, Side, Suspect }

data Pair { on_yours: Miss, on_reference: Miss }

pub type Verdict = untested | no_clear_effect | blamed(Blame)

// `pairs_agree` is whether each pair pulled, and all of them the same way.
pub data Finding { key suspect: Suspect, pairs: Size, total_gap: Int, pairs_agree: Bool }

pub fn misses(attempts: [Attempt], suspect: Suspect, wearer: Side) -> List<Miss> {
  spec trials = attempts.filter(it => it.round.kind == :trial(suspect, wearer))
  claim result.size == trials.size and result.sum() == trials.sum(it => it.answer - it.round.target)
  claim every i, it in trials { result[i] == it.answer - it.round.target }

  attempts
    .filter(attempt => attempt.round.kind == :trial(suspect, wearer))
    .map(attempt => attempt.miss())
}

fn pairs_for(attempts: [Attempt], suspect: Suspect) -> List<Pair> {
  claim every pair in result {
    if pair.on_reference - pair.on_yours >= 3 {
      went_further(attempts, suspect, :reference, :yours)
    }
  }

  claim every pair in result {
    if pair.on_yours - pair.on_reference >= 3 {
      went_further(attempts, suspect, :yours, :reference)
    }
  }

  yours = misses(attempts, suspect, :yours)
  reference = misses(attempts, suspect, :reference)
  List.filled_by(min(yours.size, reference.size), i => Pair {
    on_yours: yours[i],
    on_reference: reference[i],
  })
}

pub fn gaps(attempts: [Attempt], suspect: Suspect) -> List<Gap> {
  spec yours = attempts.filter(it => it.round.kind == :trial(suspect, :yours))
  spec reference = attempts.filter(it => it.round.kind == :trial(suspect, :reference))
  claim result.size == min(yours.size, reference.size)
  claim every i, gap in result {
    gap
      == (reference[i].answer - reference[i].round.target)
        - (yours[i].answer - yours[i].round.target)
  }

  // Each gap takes a wrong answer of its own.
  claim result.count(gap => gap != 0) <= wrong_answers(attempts)

  found: List<Gap> = pairs_for(attempts, suspect).map(pair => pair.on_reference - pair.on_yours)
  proof gaps_take_misses(found, yours, reference)
  proof trials_share_no_answer(attempts, suspect)
  found
}

proof fn gaps_take_misses(found: [Gap], yours: [Attempt], reference: [Attempt]) {
  require found.size <= yours.size, found.size <= reference.size
  require every i, gap in found { gap == reference[i].miss() - yours[i].miss() }
  claim found.count(gap => gap != 0) <= wrong_answers(yours) + wrong_answers(reference)

  if found.size > 0 { gaps_take_misses(found[1..], yours[1..], reference[1..]) }
}

proof fn trials_share_no_answer(attempts: [Attempt], suspect: Suspect) {
  claim wrong_answers(attempts.filter(it => it.round.kind == :trial(suspect, :yours)))
      + wrong_answers(attempts.filter(it => it.round.kind == :trial(suspect, :reference)))
    <= wrong_answers(attempts)

  if attempts.size > 0 {
    trials_share_no_answer(attempts[..attempts.size - 1], suspect)
  }
}

fn weigh(suspect: Suspect, pairs: [Pair]) -> Finding {
  claim (result.verdict() == :untested) == pairs.is_empty()

  // A player who misses alike on both pebbles is never told that the suspect fooled them.
  claim if every pair in pairs { pair.on_yours == pair.on_reference } { not result.is_blamed() }

  // A player who is pulled by a step and a half in every trial is always told so.
  claim if pairs.size > 0 and every pair in pairs { pair.on_reference - pair.on_yours >= 3 } {
    result.verdict() == :blamed(:passes_for_shine)
  }

  claim if pairs.size > 0 and every pair in pairs { pair.on_reference - pair.on_yours <= -3 } {
    result.verdict() == :blamed(:hides_shine)
  }

  // A verdict always has a pair behind it that differs by three steps.
  claim if result.verdict() == :blamed(:passes_for_shine) {
    any pair in pairs { pair.on_reference - pair.on_yours >= 3 }
  }

  claim if result.verdict() == :blamed(:hides_shine) {
    any pair in pairs { pair.on_reference - pair.on_yours <= -3 }
  }

  Finding {
    suspect,
    pairs: pairs.size,
    total_gap: pairs.sum(pair => pair.on_reference - pair.on_yours),
    pairs_agree: pairs.all(pair => pair.on_reference > pair.on_yours)
      or pairs.all(pair => pair.on_reference < pair.on_yours),
  }
}

pub fn finding(attempts: [Attempt], suspect: Suspect) -> Finding {
  claim result.suspect == suspect
  claim result.waits_for_both_pebbles(attempts)
  claim result.follows_pulls(attempts)
  claim result.is_borne_out(attempts)
  claim result.forgives_a_slip(attempts)

  pairs = pairs_for(attempts, suspect)
  proof pairing_keeps_sums(
    pairs,
    misses(attempts, suspect, :yours),
    misses(attempts, suspect, :reference),
  )
  spec yours = attempts.filter(it => it.round.kind == :trial(suspect, :yours))
  spec reference = attempts.filter(it => it.round.kind == :trial(suspect, :reference))
  proof two_pulls_take_two_misses(yours, reference)
  proof pairing_keeps_directions(pairs, yours, reference)
  weigh(suspect, pairs)
}

proof fn two_pulls_take_two_misses(yours: [Attempt], reference: [Attempt]) {
  claim if yours.size >= 2
      and reference.size >= 2
      and yours[0].miss() != reference[0].miss()
      and yours[1].miss() != reference[1].miss() {
    wrong_answers(yours) + wrong_answers(reference) >= 2
  }
}

proof fn pairing_keeps_directions(pairs: [Pair], yours: [Attempt], reference: [Attempt]) {
  require pairs.size == min(yours.size, reference.size)
  require every i, pair in pairs {
    pair.on_yours == yours[i].miss() and pair.on_reference == reference[i].miss()
  }

  claim if yours.size == reference.size {
    pairs.all(pair => pair.on_reference > pair.on_yours) == every i, it in yours {
      reference[i].answer - reference[i].round.target > it.answer - it.round.target
    }
  }

  claim if yours.size == reference.size {
    pairs.all(pair => pair.on_reference < pair.on_yours) == every i, it in yours {
      reference[i].answer - reference[i].round.target < it.answer - it.round.target
    }
  }
}

proof fn pairing_keeps_sums(pairs: [Pair], yours: [Miss], reference: [Miss]) {
  require pairs.size <= yours.size, pairs.size <= reference.size
  require every i, pair in pairs {
    pair.on_yours == yours[i] and pair.on_reference == reference[i]
  }

  claim pairs.sum(pair => pair.on_reference - pair.on_yours)
    == reference[..pairs.size].sum() - yours[..pairs.size].sum()

  if pairs.size > 0 {
    pairing_keeps_sums(pairs[..pairs.size - 1], yours, reference)
  }
}

pub proof fn finding_ignores_half_a_pair(
  earlier: [Attempt],
  later: [Attempt],
  half: Attempt,
  suspect: Suspect,
) {
  require later == earlier + [half]
  require misses(earlier, suspect, :yours).size == misses(earlier, suspect, :reference).size
  claim finding(later, suspect) == finding(earlier, suspect)

  prove misses(later, suspect, :yours)[..misses(earlier, suspect, :yours).size]
    == misses(earlier, suspect, :yours)
  prove misses(later, suspect, :reference)[..misses(earlier, suspect, :yours).size]
    == misses(earlier, suspect, :reference)
  prove pairs_for(later, suspect) == pairs_for(earlier, suspect)
}

// The next four say what makes a verdict fair, from the answers alone and with no use of `Pair`.
pub spec fn Finding.waits_for_both_pebbles(self, attempts: [Attempt]) -> Bool {
  is_tried_on_yours = any it in attempts { it.round.kind == :trial(@suspect, :yours) }
  is_tried_on_reference = any it in attempts { it.round.kind == :trial(@suspect, :reference) }
  (@verdict() != :untested) == (is_tried_on_yours and is_tried_on_reference)
}

// With as many trials on each pebble, a suspect is blamed just if its average pull is 1.5 steps,
// and each pair of its trials pulled that way.
pub spec fn Finding.follows_pulls(self, attempts: [Attempt]) -> Bool {
  yours = attempts.filter(it => it.round.kind == :trial(@suspect, :yours))
  reference = attempts.filter(it => it.round.kind == :trial(@suspect, :reference))
  trials = yours.size + reference.size
  total_gap =
    reference.sum(it => it.answer - it.round.target) - yours.sum(it => it.answer - it.round.target)
  if yours.size == reference.size and trials > 0 {
    all_pull_up = every i, it in yours {
      reference[i].answer - reference[i].round.target > it.answer - it.round.target
    }

    all_pull_down = every i, it in yours {
      reference[i].answer - reference[i].round.target < it.answer - it.round.target
    }

    2 * @pairs == trials
      and @total_gap == total_gap
      and (@verdict() == :blamed(:passes_for_shine))
        == (2 * total_gap >= 3 * trials and all_pull_up)
      and (@verdict() == :blamed(:hides_shine)) == (2 * total_gap <= -3 * trials and all_pull_down)
  }
}

// A player who is told that they were fooled can always find two of their answers that show it.
pub spec fn Finding.is_borne_out(self, attempts: [Attempt]) -> Bool {
  match @verdict() {
    :blamed(:passes_for_shine) => went_further(attempts, @suspect, :reference, :yours)
    :blamed(:hides_shine) => went_further(attempts, @suspect, :yours, :reference)
    else => not @is_blamed()
  }
}

// Once a suspect has been retried, a single wrong answer is never enough to blame it.
pub spec fn Finding.forgives_a_slip(self, attempts: [Attempt]) -> Bool {
  yours = attempts.filter(it => it.round.kind == :trial(@suspect, :yours))
  reference = attempts.filter(it => it.round.kind == :trial(@suspect, :reference))
  if @is_blamed() and yours.size >= 2 and reference.size >= 2 {
    wrong_answers(yours) + wrong_answers(reference) >= 2
  }
}

pub spec fn wrong_answers(attempts: [Attempt]) -> Int {
  attempts.count(it => it.answer != it.round.target)
}

spec fn went_further(attempts: [Attempt], suspect: Suspect, on: Side, than_on: Side) -> Bool {
  any far in attempts {
    any near in attempts {
      far.round.kind == :trial(suspect, on)
        and near.round.kind == :trial(suspect, than_on)
        and far.answer - far.round.target >= near.answer - near.round.target + 3
    }
  }
}

// One large slip can make a telling average by itself, so the pairs have to agree too.
pub fn Finding.verdict(self) -> Verdict {
  if @pairs == 0 { return :untested }
  if not blame.is_telling(@total_gap, @pairs) or not @pairs_agree { return :no_clear_effect }
  :blamed(blame.direction(@total_gap))
}

pub fn Finding.is_blamed(self) -> Bool { @verdict() is :blamed(_) }

// The size of the suspect's average pull, whichever way it goes.
pub fn Finding.strength(self) -> Ratio {
  claim result.to_float() >= 0.0
  claim if @pairs > 0 {
    result.top == @total_gap.abs() and result.bottom == 2 * @pairs
  }

  if @pairs == 0 { return Ratio { top: 0, bottom: 1 } }
  Ratio { top: @total_gap.abs(), bottom: 2 * @pairs }
}

// The strongest comes first, and ties stay in the order of `suspects`.
pub fn ranked(attempts: [Attempt], suspects: [Suspect]) -> List<Finding> {
  claim every suspect in suspects {
    finding(attempts, suspect).strength().to_float() <= result[0].strength().to_float()
  }

  suspects
    .map(suspect => finding(attempts, suspect))
    .sorted_by(found => -found.strength().to_float())
}
