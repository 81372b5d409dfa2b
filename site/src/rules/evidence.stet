// Weighs what the trials say about a suspect.
//
// A suspect that looks like shine makes the player stop early when their own pebble wears it, and
// overpolish when the reference does. A habit of always going too far moves both misses the same
// way. So trials are counted in pairs, one on each pebble, and only their difference matters.
import ./rounds { Attempt, Miss, Side, Suspect }

data Pair { on_yours: Miss, on_reference: Miss }

pub type Verdict = untested | no_clear_effect | looked_shinier | looked_duller

// `pull` is the shine that the suspect was given, in steps, added up over all the counted trials.
pub data Finding { key suspect: Suspect, trials: Size, pull: Int }

pub fn misses(attempts: [Attempt], suspect: Suspect, wearer: Side) -> List<Miss> {
  attempts
    .filter(attempt => attempt.round.kind == :trial(suspect, wearer))
    .map(attempt => attempt.miss())
}

fn pairs_for(attempts: [Attempt], suspect: Suspect) -> List<Pair> {
  yours = misses(attempts, suspect, :yours)
  reference = misses(attempts, suspect, :reference)
  List.filled_by(min(yours.size, reference.size), i => Pair {
    on_yours: yours[i],
    on_reference: reference[i],
  })
}

fn weigh(suspect: Suspect, pairs: [Pair]) -> Finding {
  claim (result.verdict() == :untested) == pairs.is_empty()

  // A player who misses alike on both pebbles is never told that the suspect fooled them.
  claim if every pair in pairs { pair.on_yours == pair.on_reference } { not result.has_fooled() }

  // A player who is pulled by a step and a half in every trial is always told so.
  claim if pairs.size > 0 and every pair in pairs { pair.on_reference - pair.on_yours >= 3 } {
    result.verdict() == :looked_shinier
  }

  claim if pairs.size > 0 and every pair in pairs { pair.on_reference - pair.on_yours <= -3 } {
    result.verdict() == :looked_duller
  }

  // A verdict never goes against all of its evidence.
  claim if result.verdict() == :looked_shinier {
    any pair in pairs { pair.on_yours < pair.on_reference }
  }

  claim if result.verdict() == :looked_duller {
    any pair in pairs { pair.on_yours > pair.on_reference }
  }

  Finding {
    suspect,
    trials: 2 * pairs.size,
    pull: pairs.sum(pair => pair.on_reference - pair.on_yours),
  }
}

pub fn finding(attempts: [Attempt], suspect: Suspect) -> Finding {
  weigh(suspect, pairs_for(attempts, suspect))
}

// Anyone slips by a step, so a suspect has to be worth a step and a half in each trial.
pub fn Finding.verdict(self) -> Verdict {
  if @trials == 0 { return :untested }
  if 2 * @pull.abs() < 3 * @trials { return :no_clear_effect }
  if @pull > 0 { :looked_shinier } else { :looked_duller }
}

pub fn Finding.has_fooled(self) -> Bool { @verdict() is :looked_shinier | :looked_duller }

// How many steps the suspect moved the player in an average trial, in either direction.
pub fn Finding.strength(self) -> F64 {
  if @trials == 0 { 0.0 } else { F64(@pull.abs()) / F64(@trials) }
}

// The strongest comes first, and ties stay in the order of `suspects`.
pub fn ranked(attempts: [Attempt], suspects: [Suspect]) -> List<Finding> {
  suspects.map(suspect => finding(attempts, suspect)).sorted_by(found => -found.strength())
}
