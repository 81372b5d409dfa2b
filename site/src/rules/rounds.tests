const setting = Look { shape: :rippled, color: :green, light: :skylight }

test "a trial of dark color keeps the setting's shape and light" {
  round = trial(:darkness, :reference, setting, 9, :rough)
  expect round.reference == Look { shape: :rippled, color: :black, light: :skylight }
  expect round.yours == Look { shape: :rippled, color: :cream, light: :skylight }
}

test "a saved trial that changes two things is refused" {
  saved = json.encode(trial(:bumps, :yours, setting, 9, :rough))
  expect json.try_decode<Round>(saved) is not none
  edited = saved.replace(`"bumpy","color":"green"`, `"bumpy","color":"red"`)
  expect json.try_decode<Round>(edited) is none
}

test "overpolishing is a positive miss" {
  round = trial(:bumps, :yours, setting, 9, :rough)
  expect Attempt { round, answer: 12 }.miss() == 3
  expect Attempt { round, answer: 7 }.miss() == -2
}
