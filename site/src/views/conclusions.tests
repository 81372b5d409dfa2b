import ../helpers { answered, notebook_of }
import ../rules/blame { Gap }
import ../rules/plan { Lineup }
import ../rules/polish { Step }

test "a headline that names a suspect only says that it may have fooled the player" {
  findings = Tray(7).findings().map(found => {
    Finding { ..found, pairs: 1, total_gap: each(-3, 0, 3), pairs_agree: true }
  })

  said = tray_headline(findings)
  expect findings.all(found => said.contains(found.suspect.noun) == found.is_blamed())
  expect said.starts_with("You may have ") == findings.any(found => found.is_blamed())
}

test "the notebook's headline names every suspect that it blames, each the right way round" {
  tallies = [
    Tally { suspect: :bumps, gaps: [4, 4, 4, 4] },
    Tally { suspect: :facets, gaps: [-4, -4, -4, -4] },
    Tally { suspect: :darkness, gaps: [4, 4, 4, 4] },
    Tally { suspect: :speckles, gaps: [9, 9, 9] },
    Tally { suspect: :sunset, gaps: [4, 4, 4, 4] },
  ]

  expect notebook_headline(tallies)
    == "You mistake bumps, dark color and sunset light for shine, and miss the shine behind facets."
}

test "a player who gives a whole tray one answer is neither praised nor blamed" (
  plays: List<(u32, Lineup, Step)>,
) {
  trays = plays.map(((seed, lineup, step)) => answered(Tray(seed, lineup: lineup), [step; 12]))
  for found in notebook_of(trays).tallies().filter(found => found.gaps.size >= 4) {
    expect notebook_verdict(found) is "This sways you little, if at all." | "Not settled yet."
  }
}

// Counts up the tenths whose halfway mark a size has reached, given its square as a fraction.
fn model_tenths(square: Int, divisor: Int) -> Text {
  var count = 0
  while (2 * count + 1) * (2 * count + 1) * divisor <= 400 * square { count += 1 }
  "{count / 10}.{count % 10}"
}

fn expect_true_figures(gaps: [Gap]) {
  (n, sum) = (gaps.size, gaps.sum(gap => Int(gap)))
  average = model_tenths(sum * sum, 4 * n * n)
  sign = if average == "0.0" { "" } else if sum > 0 { "+" } else { "−" }

  // Each pull is (n × gap - sum) / 2n from the average.
  squares = gaps.sum(gap => (n * gap - sum) * (n * gap - sum))
  margin = model_tenths(9 * squares, 4 * n * n * (n - 1) * n)

  found = Tally { suspect: :bumps, gaps: copy gaps }
  expect caption(found) == "{n} pairs · average {sign}{average} · margin {margin}"
  if found.is_blamed() {
    expect notebook_verdict(found).ends_with(" {average} steps of polish, give or take {margin}.")
  }
}

test "a card's figures are their true values in tenths, for any pairs" (gaps: List<Gap>) {
  if gaps.size >= 2 { expect_true_figures(gaps) }
}

// Drawn pairs seldom land on a half, and pairs that are all alike but one often do.
test "a card's figures are their true values in tenths, when one pair stands out" {
  for pairs in 2..=60 {
    for usual in -8..=8 {
      for odd in -38..=38 {
        expect_true_figures(List.filled_by(pairs, i => if i == 0 { odd } else { usual }))
      }
    }
  }
}
