import ./rounds { plain_look }

fn tried(suspect: Suspect, wearer: Side, miss: Int) -> Attempt {
  Attempt { round: rounds.trial(suspect, wearer, plain_look, 10, :rough), answer: 10 + miss }
}

fn verdict_on(on_yours: Int, on_reference: Int) -> Verdict {
  finding([tried(:bumps, :yours, on_yours), tried(:bumps, :reference, on_reference)], :bumps)
    .verdict()
}

test "stopping early on a disguised pebble means that the disguise looked like shine" {
  expect verdict_on(-3, 2) == :blamed(:passes_for_shine)
  expect verdict_on(3, -2) == :blamed(:hides_shine)
}

test "a suspect has to be worth a step and a half" {
  expect verdict_on(-1, 1) == :no_clear_effect
  expect verdict_on(-2, 1) == :blamed(:passes_for_shine)
  expect verdict_on(1, -1) == :no_clear_effect
  expect verdict_on(1, -2) == :blamed(:hides_shine)
}

test "a steady habit changes no verdict" {
  (habit, bias) = (each(-4..=4), each(-3..=3))
  expect verdict_on(habit - bias, habit + bias) == verdict_on(-bias, bias)
}

test "a trial doesn't count until it has been tried on the other pebble" {
  half = [tried(:bumps, :yours, -6), tried(:darkness, :reference, 6)]
  expect finding(half, :bumps).verdict() == :untested
  three = [tried(:bumps, :yours, -1), tried(:bumps, :reference, 2), tried(:bumps, :yours, -9)]
  expect finding(three, :bumps)
    == Finding { suspect: :bumps, pairs: 1, total_gap: 3, pairs_agree: true }
}

test "suspects are ranked by their average pull, whichever way it goes" {
  bumps = [tried(:bumps, :yours, -2), tried(:bumps, :reference, 2)]
  cloud = [tried(:cloud, :yours, 3), tried(:cloud, :reference, -3)]
  found = ranked(bumps[..] + cloud + bumps, [:darkness, :bumps, :cloud])
  expect found.map(it => (it.suspect, it.strength().to_float()))
    == [(:cloud, 3.0), (:bumps, 2.0), (:darkness, 0.0)]
}
