// The tray holds the results of one game, and is all that the page saves.
import json { Json }
import ./evidence { Finding }
import ./plan { Lineup }
import ./rounds { Attempt, Round }

pub const well_count = 12

pub type Tray {
  pub readonly seed: u32,
  pub readonly lineup: Lineup,
  pub readonly attempts: List<Attempt>,
}
  claim @attempts.size <= well_count

pub Tray is Json

pub fn Tray.new(seed: u32, lineup: Lineup = :usual) -> Tray { Tray { seed, lineup, attempts: [] } }

pub fn Tray.is_full(self) -> Bool { @attempts.size == well_count }

pub fn Tray.next_round(self) -> Round? {
  claim (result is none) == @is_full()

  if @is_full() { return none }

  // Half a pair doesn't count, so the strongest suspect can't change during its retrial.
  strongest = evidence.ranked(@attempts, @lineup.suspects)[0].suspect
  plan.rounds_for(@seed, @lineup, strongest)[@attempts.size]
}

// An attempt at any round but the next is ignored. It may come from another tab that's behind.
pub fn Tray.record(edit self, attempt: Attempt) {
  claim @attempts == old @attempts or @attempts == old @attempts + [attempt]
  claim (@attempts.size > old @attempts.size) == (old @next_round() == attempt.round)

  if @next_round() == attempt.round { @attempts.push(attempt) }
}

pub fn Tray.findings(self) -> List<Finding> {
  @lineup.suspects.map(suspect => evidence.finding(@attempts, suspect))
}

pub fn Tray.exact_matches(self) -> Int { @attempts.count(attempt => attempt.miss() == 0) }

pub fn Tray.overpolished(self) -> Int { @attempts.count(attempt => attempt.miss() > 0) }

pub fn Tray.stopped_early(self) -> Int { @attempts.count(attempt => attempt.miss() < 0) }

pub fn Tray.average_miss(self) -> F64 {
  F64(@attempts.sum(attempt => attempt.miss().abs())) / F64(max(@attempts.size, 1))
}
