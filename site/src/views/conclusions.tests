import ../helpers { answered, notebook_of }
import ../rules/plan { Lineup }
import ../rules/polish { Step }

test "a headline that names a suspect only says that it may have fooled the player" {
  findings = Tray(7).findings().map(found => {
    Finding { ..found, trials: 2, pull: each(-3, 0, 3), pairs_agree: true }
  })

  said = headline(findings)
  expect findings.all(found => said.contains(found.suspect.noun) == found.has_fooled())
  expect said.starts_with("You may have ") == findings.any(found => found.has_fooled())
}

test "the notebook's headline names every suspect that it blames, each the right way round" {
  tallies = [
    Tally { suspect: :bumps, gaps: [4, 4, 4, 4] },
    Tally { suspect: :facets, gaps: [-4, -4, -4, -4] },
    Tally { suspect: :darkness, gaps: [4, 4, 4, 4] },
    Tally { suspect: :speckles, gaps: [9, 9, 9] },
    Tally { suspect: :sunset, gaps: [4, 4, 4, 4] },
  ]

  expect notebook_headline(tallies)
    == "You mistake bumps, dark color and sunset light for shine, and miss the shine behind facets."
}

test "a player who gives a whole tray one answer is neither praised nor blamed" (
  plays: List<(u32, Lineup, Step)>,
) {
  trays = plays.map(((seed, lineup, step)) => answered(Tray(seed, lineup: lineup), [step; 12]))
  for found in notebook_of(trays).tallies().filter(found => found.gaps.size >= 4) {
    expect notebook_verdict(found) is "This sways you little, if at all." | "Not settled yet."
  }
}
