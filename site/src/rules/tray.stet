// The tray holds the results of one game.
import json { Json }
import ./evidence { Finding }
import ./figures { Ratio }
import ./plan { Lineup }
import ./rounds { Attempt, Round, Side, Suspect }

pub const well_count = 12

pub type Tray {
  pub readonly seed: u32,
  pub readonly lineup: Lineup,
  pub readonly attempts: List<Attempt>,
  replay_id: u32? = none,
}
  claim @attempts.size <= well_count

pub Tray is Json

pub fn Tray.new(seed: u32, lineup: Lineup = :usual, replay_id: u32? = none) -> Tray {
  claim result.attempts.is_empty() and result.follows_plan()

  Tray { seed, lineup, attempts: [], replay_id }
}

// The notebook knows a tray by this. It's the seed, unless a link has brought that back.
pub fn Tray.id(self) -> u32 { @replay_id else @seed }

// This isn't one of the type's claims, or a change to the plan would make saved trays unreadable.
pub spec fn Tray.follows_plan(self) -> Bool {
  every position, attempt in @attempts { plan.has_round(@seed, @lineup, position, attempt.round) }
}

pub fn Tray.is_full(self) -> Bool { @attempts.size == well_count }

pub fn Tray.next_round(self) -> Round? {
  claim (result is none) == @is_full()
  claim if result is some(round) { plan.has_round(@seed, @lineup, @attempts.size, round) }

  // No round comes twice.
  claim if @follows_plan() {
    every attempt in @attempts { result != attempt.round }
  }

  // The retrial is of one of the tray's own suspects, and no other has pulled the player further.
  claim if @attempts.size is 9 | 10 and result?.kind is some(:trial(suspect, _)) {
    @lineup.suspects.has(suspect) and every other in @lineup.suspects {
      evidence.finding(@attempts, other).strength().to_float()
        <= evidence.finding(@attempts, suspect).strength().to_float()
    }
  }

  if @is_full() { return none }

  // Half a pair doesn't count, so the strongest suspect can't change during its retrial.
  strongest = evidence.ranked(@attempts, @lineup.suspects)[0].suspect
  round = plan.rounds_for(@seed, @lineup, strongest)[@attempts.size]

  // The plan has this round here, and so not at any position that has been played.
  prove plan.has_round(@seed, @lineup, @attempts.size, round)
  prove every earlier in 0..@attempts.size {
    not plan.has_round(@seed, @lineup, earlier, round)
  } by {
    plan.no_round_comes_twice(@seed, @lineup, earlier, @attempts.size, round)
  }

  round
}

// An attempt at any round but the next is ignored. It may come from another tab that's behind.
pub fn Tray.record(edit self, attempt: Attempt) {
  claim @attempts == old @attempts or @attempts == old @attempts + [attempt]
  claim (@attempts.size > old @attempts.size) == (old @next_round() == attempt.round)
  claim @seed == old @seed and @lineup == old @lineup and @id() == old @id()
  claim if old @follows_plan() { @follows_plan() }

  // An answer that's sent twice is recorded once.
  claim @next_round() != attempt.round

  proof plan.no_round_comes_twice(@seed, @lineup, @attempts.size, @attempts.size + 1, attempt.round)
  if @next_round() == attempt.round { @attempts.push(attempt) }
}

// Returns false if this is no longer the tray that the player agreed to give up.
pub fn Tray.replace(edit self, unwanted: Tray, fresh: Tray) -> Bool {
  claim result == (old self == unwanted)
  claim self == if result { fresh } else { old self }

  if self != unwanted { return false }
  self = fresh
  true
}

pub fn Tray.findings(self) -> List<Finding> {
  claim result.map(found => found.suspect) == @lineup.suspects
  claim every found in result {
    found.waits_for_both_pebbles(@attempts)
      and found.follows_pulls(@attempts)
      and found.is_borne_out(@attempts)
      and found.forgives_a_slip(@attempts)
  }

  @lineup.suspects.map(suspect => evidence.finding(@attempts, suspect))
}

// A finding depends on its suspect's trials alone, whatever the tray's other rounds and answers.
pub proof fn other_rounds_have_no_say(one: Tray, other: Tray, card: Int) {
  require one.lineup == other.lineup, 0 <= card < 3

  spec suspect = one.lineup.suspects[card]

  require one.trials_of(suspect, :yours) == other.trials_of(suspect, :yours)
  require one.trials_of(suspect, :reference) == other.trials_of(suspect, :reference)

  claim one.findings()[card] == other.findings()[card]
}

// A trial has no effect on its suspect's finding until the other half of its pair is answered.
pub proof fn half_a_pair_has_no_say(earlier: Tray, later: Tray, half: Attempt, card: Int) {
  require earlier.lineup == later.lineup, 0 <= card < 3

  spec suspect = earlier.lineup.suspects[card]

  require earlier.trials_of(suspect, :yours).size == earlier.trials_of(suspect, :reference).size
  require later.attempts == earlier.attempts + [half]

  claim later.findings()[card] == earlier.findings()[card]

  evidence.finding_ignores_half_a_pair(earlier.attempts, later.attempts, half, suspect)
}

spec fn Tray.trials_of(self, suspect: Suspect, wearer: Side) -> [Attempt] {
  @attempts.filter(attempt => attempt.round.kind == :trial(suspect, wearer))
}

pub fn Tray.exact_matches(self) -> Int { @attempts.count(attempt => attempt.miss() == 0) }

pub fn Tray.overpolished(self) -> Int { @attempts.count(attempt => attempt.miss() > 0) }

pub fn Tray.stopped_early(self) -> Int { @attempts.count(attempt => attempt.miss() < 0) }

pub fn Tray.average_miss(self) -> Ratio {
  claim if @is_full() {
    result.top == @attempts.sum(it => (it.answer - it.round.target).abs()) and result.bottom == 12
  }

  Ratio { top: @attempts.sum(attempt => attempt.miss().abs()), bottom: max(@attempts.size, 1) }
}
