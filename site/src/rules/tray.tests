import random
import ../helpers { finished, next_round_of, noisy_tray, pulled_tray, slipped_tray }
import ./evidence { Verdict }
import ./looks { Factor }
import ./polish { Step }

// This player takes `weakness` for three steps of shine.
fn fooled_by(weakness: Suspect, seed: u32, lineup: Lineup) -> Tray {
  pulled_tray(seed, weakness, [6, 6], lineup: lineup)
}

test "a tray finds a player's one weakness, and tries it again" (seed: u32, lineup: Lineup) {
  weakness = lineup.suspects[each(0..3)]
  tray = fooled_by(weakness, seed, lineup)
  expect tray.attempts.size == 12
    and tray.exact_matches() == 8
    and tray.average_miss().to_float() == 1.0
  for found in tray.findings() {
    if found.suspect == weakness {
      expect (found.verdict(), found.pairs, found.strength().to_float())
        == (:blamed(:passes_for_shine), 2, 3.0)
    } else {
      expect (found.verdict(), found.pairs) == (:no_clear_effect, 1)
    }
  }
}

test "one slip, however large, in a tray of exact answers blames nothing" (
  seed: u32,
  lineup: Lineup,
  slip: Step,
) {
  for slipped_at in 0..well_count {
    tray = slipped_tray(seed, lineup, slipped_at, slip)
    expect tray.findings().all(found => found.verdict() == :no_clear_effect)
  }
}

type Rise = Int where 0 <= it <= 2

// This player never looks at a disguise. Each further step of the reference raises their answer by
// up to two, or not at all, and they answer `lag` steps higher when they start from the glassy end.
test "nothing is blamed if the answers depend only on the match and the start" (
  seed: u32,
  lineup: Lineup,
  lowest_answer: Step,
  rises: [Rise; 11],
  lag: Rise,
) {
  played = finished(Tray(seed, lineup: lineup), (round, _) => {
    seen = lowest_answer + rises[..round.target - rounds.lowest_target].sum(rise => Int(rise))
    polish.nearest_step(if round.start == :glassy { seen + lag } else { seen })
  })

  var tray = Tray(seed, lineup: lineup)
  for attempt in played.attempts {
    tray.record(attempt)
    expect not tray.findings().any(found => found.is_blamed())
  }
}

// README.md quotes these figures.
test "answers that are off at random get a suspect blamed in this many trays out of 100" {
  (spread, percent) = each((2.0, 47), (1.0, 4))
  var rng = random.new(1), blamed = 0
  for seed in 0..20_000 {
    tray = noisy_tray(edit rng, seed, :usual, spread)
    if tray.findings().any(found => found.is_blamed()) { blamed += 1 }
  }

  expect (blamed + 100) / 200 == percent
}

// The model knows each pair by its place in the tray, and doesn't sort rounds by their suspect.
test "any answers get the retrial, verdicts and totals that a plain tally gives" (
  seed: u32,
  lineup: Lineup,
  answers: [Step; 12],
) {
  var tray = Tray(seed, lineup: lineup), credits = List<Int>(), misses = List<Int>()
  for answer in answers {
    round = next_round_of(tray)
    tray.record(Attempt { round, answer })
    miss = answer - round.target
    misses.push(miss)

    // This is how much shine the answer gives its round's suspect.
    credits.push(if round.kind is :trial(_, :yours) { -miss } else { miss })
  }

  first_gaps = [credits[3] + credits[6], credits[4] + credits[7], credits[5] + credits[8]]
  var strongest = 0
  for card, gap in first_gaps {
    if gap.abs() > first_gaps[strongest].abs() { strongest = card }
  }

  for card, found in tray.findings() {
    var gaps: List<Int> = [first_gaps[card]]
    if card == strongest { gaps.push(credits[9] + credits[10]) }
    average = F64(gaps.sum()) / F64(2 * gaps.size)
    verdict: Verdict = if average >= 1.5 and gaps.all(gap => gap > 0) {
      :blamed(:passes_for_shine)
    } else if average <= -1.5 and gaps.all(gap => gap < 0) {
      :blamed(:hides_shine)
    } else {
      :no_clear_effect
    }

    expect (found.pairs, found.strength().to_float(), found.verdict())
      == (gaps.size, average.abs(), verdict)
  }

  expect tray.exact_matches() == misses.count(miss => miss == 0)
  expect tray.overpolished() == misses.count(miss => miss > 0)
  expect tray.stopped_early() == misses.count(miss => miss < 0)
  expect tray.average_miss().to_float() == F64(misses.sum(miss => miss.abs())) / 12.0
}

test "rounds change three things, then none, then one at a time, then three" (
  seed: u32,
  lineup: Lineup,
) {
  changes = fooled_by(:bumps, seed, lineup).attempts.map(attempt => {
    Factor.all.count(factor => attempt.round.reference.differs_in(attempt.round.yours, factor))
  })

  expect changes == [3, 3, 0, 1, 1, 1, 1, 1, 1, 1, 1, 3]
}

test "the halves of a pair are mirror images" (seed: u32, lineup: Lineup) {
  attempts = fooled_by(:cloud, seed, lineup).attempts
  for (i, j) in [(3, 6), (4, 7), (5, 8), (9, 10)] {
    (a, b) = (attempts[i].round, attempts[j].round)
    expect (a.reference, a.yours, a.start) == (b.yours, b.reference, b.start)
  }
}

test "a pair's first match leaves at least three steps open for its second" {
  var seconds = Map<Int, Set<Int>>()
  for seed in 0..500 {
    planned = plan.rounds_for(u32(seed), :usual, :bumps)
    _ = seconds.get_or_insert(planned[9].target, Set()).add(planned[10].target)
  }

  expect seconds.size == 12 and seconds.all((_, steps) => steps.size >= 3)
}

test "the retrial stays with its suspect, even when its first half goes the other way" {
  var tray = Tray(7)
  for attempt in fooled_by(:cloud, 7, :usual).attempts[..9] { tray.record(attempt) }
  first_half = next_round_of(tray)
  tray.record(Attempt { round: first_half, answer: each(1, 20) })
  expect first_half.kind == :trial(:cloud, :reference)
  expect tray.next_round()?.kind == :trial(:cloud, :yours)
}

fn repeats_a_round(tray: Tray) -> Bool {
  tray.attempts.any(one => tray.attempts.count(other => other.round == one.round) > 1)
}

test "no round comes twice" (seed: u32, lineup: Lineup) {
  expect not repeats_a_round(fooled_by(lineup.suspects[each(0..3)], seed, lineup))
}

test "a retrial that draws its suspect's first setting again is still a new round" {
  expect not repeats_a_round(fooled_by(:cloud, 3951080416, :usual))
}

test "an answer that's sent twice is recorded once" (seed: u32) {
  var tray = Tray(seed)
  for count in 1..=well_count {
    attempt = Attempt { round: next_round_of(tray), answer: 10 }
    tray.record(attempt)
    tray.record(attempt)
    expect tray.attempts.size == count
  }
}

test "a tray reads back as it was saved" (seed: u32, lineup: Lineup) {
  tray = fooled_by(:darkness, seed, lineup)
  expect json.try_decode<Tray>(json.encode(tray)) == tray
}

// This was saved under a plan that gave its seventh round another match.
const older_tray: [u8] = embed "older_tray.json"

test "a tray from another plan keeps its answers, and can be played to the end" {
  tray = finished(json.decode<Tray>(older_tray.utf8_lossy()), (round, _) => round.target)
  expect tray.attempts.map(it => Int(it.miss())) == [0, 3, -1, 1, -4, -2, 1, 0, 0, 0, 0, 0]
  expect not repeats_a_round(tray)
}

test "a damaged save is refused, or can still be played to the end" {
  var readable = 0
  for at in 0..older_tray.size {
    for byte in "09-".bytes {
      damaged = concat([older_tray[..at], [byte], older_tray[at + 1..]])
      opened = json.try_decode<Tray>(damaged.utf8_lossy()) else continue
      tray = finished(opened, (_, _) => 10)
      expect tray.is_full()

      // Another seed may put both halves of a pair on the same pebble.
      expect tray.findings().all(found => found.verdict() != :untested) or tray.seed != 7
      readable += 1
    }
  }

  expect readable > 0
}
