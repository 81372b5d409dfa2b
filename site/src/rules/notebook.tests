import ../helpers { answered, exact_tray, notebook_of, whole_game }

fn numbers_and_seeds(book: Notebook) -> List<(Int, Int)> {
  book.entries().map(entry => (entry.number, Int(entry.tray.seed)))
}

test "a tray is filed at its twelfth answer, and only once" {
  var book = Notebook()
  for played in 0..12 { book.file(answered(Tray(7), whole_game[..played])) }
  expect book == Notebook()

  book.file(answered(Tray(7), whole_game))
  book.file(exact_tray(8))
  book.file(answered(Tray(7), whole_game))
  expect numbers_and_seeds(book) == [(1, 7), (2, 8)]
}

test "a tray that's finished twice, with different last answers, counts as it was first filed" {
  first = answered(Tray(7), whole_game)
  expect notebook_of([first, answered(Tray(7), whole_game[..11] + [8])]).trays == [first]
}

test "the newest 30 are kept with their numbers, and one that's been dropped doesn't come back" {
  count = each(29, 30, 31, 65)
  var book = notebook_of(List.filled_by(count, i => exact_tray(101 + i)))
  book.file(exact_tray(101))
  oldest = max(count - 29, 1)
  expect numbers_and_seeds(book)
    == List.filled_by(min(count, 30), i => (oldest + i, 100 + oldest + i))
}

test "clearing restarts the numbers, and doesn't let an old tray back in" {
  seen = notebook_of([exact_tray(7), exact_tray(8)])
  var book = copy seen
  expect book.clear(seen) and book.trays == []
  expect book.clear(seen)  // Another tab's clearing isn't a filing.

  for seed in [8, 9, 7] { book.file(exact_tray(seed)) }
  expect numbers_and_seeds(book) == [(1, 9)]
}

test "nothing is cleared if a tray has been filed unseen, even if there are as many as before" {
  seen = notebook_of(List.filled_by(each(1, 30), i => exact_tray(i)))
  var book = copy seen
  if each(false, true) { expect book.clear(seen) }
  book.file(exact_tray(99))
  before = book
  expect not book.clear(seen) and book == before
}

test "a new tray never gets the seed of one that's been filed" {
  book = notebook_of([7, 8, 4294967295].map(seed => exact_tray(seed)))
  expect [u32(6), 7, 4294967295].map(drawn => book.unused_id(drawn)) == [6, 9, 0]
}

test "a seed that's played again is filed again, once each time, whatever its answers" {
  lineup = each(Lineup.usual, :unusual)
  var book = notebook_of([answered(Tray(7), whole_game)])
  for seed in [u32(7), 7, 8] {
    replay = answered(book.fresh_tray(seed, lineup), whole_game)
    book.file(replay)
    book.file(replay)
  }

  expect numbers_and_seeds(book) == [(1, 7), (2, 7), (3, 7), (4, 8)]
  expect json.try_decode<Notebook>(json.encode(book)) == book
}

test "a seed that hasn't been filed gives the tray that earlier versions would have saved" {
  expect json.encode(notebook_of([exact_tray(8)]).fresh_tray(7, :usual))
    == `{"seed":7,"lineup":"usual","attempts":[]}`
}

test "a notebook reads back as it was saved" {
  book = notebook_of(List.filled_by(each(0, 2, 31), i => exact_tray(i)))
  expect json.try_decode<Notebook>(json.encode(book)) == book
}

test "a save that breaks the notebook's rules is refused" {
  (right, wrong): (Text, Text) = each(
    (`"last_number":2`, `"last_number":1`),
    (`"last_number":2`, `"last_number":9223372036854775807`),
    (`"seed":8`, `"seed":7`),
    (`"filed_seeds":[7,8]`, `"filed_seeds":[7,9]`),
    (json.encode(exact_tray(8)), json.encode(Tray(8))),
  )

  saved = json.encode(notebook_of([exact_tray(7), exact_tray(8)]))
  expect saved.contains(right) and json.try_decode<Notebook>(saved.replace(right, wrong)) is none
}
