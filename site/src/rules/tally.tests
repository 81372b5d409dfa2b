import random
import ../helpers { answered, exact_tray, noisy_tray, notebook_of, pulled_tray, slipped_tray }
import ./plan { Lineup }
import ./polish { Step }

fn tally_of(gaps: [Gap]) -> Tally { Tally { suspect: :bumps, gaps: gaps.map(gap => gap) } }

test "a tie goes the way that the rule says, on either side of zero" {
  (gaps, verdict): (List<Gap>, Verdict) = each(
    ([], :needs_more(4)),
    ([20, 20, 20], :needs_more(1)),
    ([3, 3, 3, 3], :blamed(:passes_for_shine)),
    ([3, 3, 3, 2], :unsettled),
    ([6, 6, 6, 0], :unsettled),
    ([6, 6, 6, 1], :blamed(:passes_for_shine)),
    ([2, 2, 2, 2], :sways_little),
    ([2, 0, 0, 0], :sways_little),
    ([3, 0, 0, 0], :unsettled),
    ([12, 0, 0, 0], :unsettled),
  )

  mirrored: Verdict = if verdict == :blamed(:passes_for_shine) {
    :blamed(:hides_shine)
  } else {
    verdict
  }

  expect tally_of(gaps).verdict() == verdict
  expect tally_of(gaps.map(gap => -gap)).verdict() == mirrored
}

test "pairs come from every tray, in order, and never span two" {
  trays = [pulled_tray(1, :darkness, [6, 4]), exact_tray(2), pulled_tray(3, :darkness, [4, -5])]
  expect tally(trays, :darkness).pulls() == [3.0, 2.0, 0.0, 2.0, -2.5]
  expect tally(trays, :facets).pulls() == []

  // Each of these has half a pair of bumps, and they're on different pebbles.
  halves = List.filled_by(20, seed => answered(Tray(u32(seed)), [1; 4]))
  expect halves.any(tray => tray.attempts[3].round.kind != halves[0].attempts[3].round.kind)
  expect tally(halves, :bumps).pulls() == []
}

// The model knows each pair by its place in the tray.
fn model_pulls(trays: [Tray], suspect: Suspect) -> List<F64> {
  var pulls = List<F64>()
  for tray in trays {
    for (i, j) in [(3, 6), (4, 7), (5, 8), (9, 10)] {
      (one, other) = (tray.attempts[i], tray.attempts[j])
      half = F64((one.answer - one.round.target) - (other.answer - other.round.target)) / 2.0
      if one.round.kind == :trial(suspect, :reference) { pulls.push(half) }
      if one.round.kind == :trial(suspect, :yours) { pulls.push(-half) }
    }
  }

  pulls
}

// Unequal amounts differ by far more than this, so anything closer is a tie.
const hair = 0.000000001

fn model_verdict(pairs: Int, average: F64, margin: F64) -> Verdict {
  if pairs < 4 { return :needs_more(4 - pairs) }
  if average.abs() > 1.5 - hair and average.abs() > margin + hair {
    return if average < 0.0 { :blamed(:hides_shine) } else { :blamed(:passes_for_shine) }
  }

  if average.abs() + margin < 1.5 - hair { :sways_little } else { :unsettled }
}

test "a notebook's tallies are those that the textbook formulas give for its newest 30 trays" {
  var rng = random.new(1), verdicts = Set<Verdict>()
  for run in 0..720 {
    (spread, bias) = (3.0 * rng.float(), 6.0 * rng.float() - 3.0)
    trays = List.filled_by(run % 36, i => {
      noisy_tray(edit rng, 100 * run + i, Lineup.all[rng.below(2)], spread, bias: bias)
    })

    tallies = notebook_of(trays).tallies()
    expect tallies.map(found => found.suspect) == Suspect.all
    for found in tallies {
      pulls = model_pulls(trays[max(trays.size - 30, 0)..], found.suspect)
      n = F64(pulls.size)
      average = pulls.sum() / n
      deviation = (pulls.sum(pull => (pull - average) * (pull - average)) / (n - 1.0)).sqrt()
      margin = 3.0 * deviation / n.sqrt()
      expect found.pulls() == pulls
        and found.verdict() == model_verdict(pulls.size, average, margin)
      expect found.average()?.to_float() == if pulls.size > 0 { some(average) } else { none }
      expect (found.margin() is none) == (pulls.size < 2)
      if found.margin() is some(given) { expect (given.to_float() - margin).abs() < hair }
      _ = verdicts.add(found.verdict())
    }
  }

  expect verdicts.size == 8
}

test "one slip, however large, among exact answers blames nothing" (seed: u16, slip: Step) {
  others = List.filled_by(each(1, 3, 29), i => exact_tray(seed + 1 + i))
  for slipped_at in 0..12 {
    tray = slipped_tray(seed, :usual, slipped_at, slip)
    expect not notebook_of(others + [tray]).tallies().any(found => found.is_blamed())
  }
}

// README.md quotes these figures.
test "five trays of answers that are off at random blame a suspect this often in 20,000" {
  set_time_limit(120s)
  (spread, expected) = each((1.0, 0), (2.0, 174), (3.0, 965))
  var rng = random.new(1), blamed = 0
  for run in 0..20_000 {
    trays = List.filled_by(5, i => noisy_tray(edit rng, 5 * run + i, :usual, spread))
    if notebook_of(trays).tallies().any(found => found.is_blamed()) { blamed += 1 }
  }

  expect blamed == expected
}
