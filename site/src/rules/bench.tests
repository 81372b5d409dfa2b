import ./rounds { plain_look }

const disguise = Look { shape: :bumpy, color: :black, light: :sunset }

fn new_bench() -> Bench { Bench(rounds.mixed(plain_look, disguise, 9, :rough)) }

test "there's no answer until the tumbler has moved, and only one after that" {
  var bench = new_bench()
  bench.tumble_to(0)
  expect bench.call_match() is none
  bench.tumble_to(12)
  expect bench.call_match()?.miss() == 3
  bench.tumble_to(9)
  expect bench.call_match() is none and bench.answer == 12
}

test "differences can be put back one at a time, but only after the answer" {
  var bench = new_bench()
  bench.toggle(:color)
  expect bench.yours.look == disguise
  bench.tumble_to(12)
  _ = bench.call_match()
  expect bench.yours.look == plain_look
  bench.toggle(:color)
  bench.toggle(:light)
  expect bench.yours.look == Look { shape: :smooth, color: :black, light: :sunset }
  bench.toggle(:color)
  expect bench.yours.look == Look { shape: :smooth, color: :cream, light: :sunset }
}
