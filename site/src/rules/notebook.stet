// The notebook keeps finished trays, so that their trials can be added up.
import json { Json }
import ./evidence
import ./plan { Lineup }
import ./rounds { Suspect }
import ./tally { Tally }
import ./tray { Tray }

pub const capacity = 30

// `trays` has the oldest first, and `last_number` is the newest one's number. A tray is known by
// its id, and `filed_ids` outlasts the trays themselves, since one that's been cleared or
// dropped may still be open in a tab, or in an earlier version's save.
pub type Notebook { pub readonly trays: List<Tray>, last_number: Size, filed_ids: Set<u32> }
  claim @trays.size == min(@last_number, capacity) and @last_number <= @filed_ids.size
  claim every kept in @trays { kept.is_full() and @filed_ids.has(kept.id()) }
  // No tray is kept twice.
  // allow(slow-guard): the first claim leaves at most 30 trays.
  claim every later in 0..@trays.size {
    every earlier in 0..later { @trays[earlier].id() != @trays[later].id() }
  }

// The field was named when every tray's id was its seed. Players' saves still have that name.
pub Notebook is Json { filed_ids as "filed_seeds" }

pub fn Notebook.new() -> Notebook {
  claim result.trays.is_empty() and every id: u32 { not result.has_filed(id) }

  Notebook { trays: [], last_number: 0, filed_ids: Set() }
}

pub fn Notebook.has_filed(self, id: u32) -> Bool { @filed_ids.has(id) }

pub fn Notebook.is_missing(self, tray: Tray) -> Bool {
  tray.is_full() and not @has_filed(tray.id())
}

// A tray that's unfinished, or has ever been filed, is ignored.
pub fn Notebook.file(edit self, tray: Tray) {
  spec is_due = tray.attempts.size == 12 and not old @has_filed(tray.id())
  claim if not is_due { identical(self, old self) }
  claim if is_due {
    @trays == (old @trays)[max(old @trays.size - 29, 0)..] + [tray]
      and @last_number == old @last_number + 1
  }

  claim every id: u32 {
    @has_filed(id) == (old @has_filed(id) or (is_due and id == tray.id()))
  }

  if not @is_missing(tray) { return }
  if @trays.size == capacity { _ = @trays.remove(0) }
  @trays.push(tray)
  @last_number += 1
  _ = @filed_ids.add(tray.id())
}

// Returns false if a tray has been filed since the player saw the notebook as `seen`.
pub fn Notebook.clear(edit self, seen: Notebook) -> Bool {
  claim result == every id: u32 {
    if old @has_filed(id) { seen.has_filed(id) }
  }

  claim if result { @trays.is_empty() and @last_number == 0 } else { identical(self, old self) }
  claim every id: u32 { @has_filed(id) == old @has_filed(id) }

  if @filed_ids.any(id => not seen.has_filed(id)) { return false }
  @trays.clear()
  @last_number = 0
  true
}

// A new tray with an id that's been filed would be taken for the old one, and never be filed.
pub fn Notebook.unused_id(self, wanted: u32) -> u32 {
  claim not @has_filed(result)

  var id = wanted
  while @has_filed(id) { id +%= 1 }
  id
}

// An unanswered tray that this notebook will take, even if it has had one with the same seed.
pub fn Notebook.fresh_tray(self, seed: u32, lineup: Lineup) -> Tray {
  claim result.seed == seed and result.lineup == lineup and result.attempts.is_empty()
  claim not @has_filed(result.id())

  Tray(seed, lineup: lineup, replay_id: if @has_filed(seed) { @unused_id(seed) } else { none })
}

pub data Entry { key number: Int, tray: Tray }

// The oldest comes first.
pub fn Notebook.entries(self) -> List<Entry> {
  claim result.map(entry => entry.tray) == @trays
  claim every i, entry in result { entry.number == max(@last_number - 29, 1) + i }

  first_number = @last_number - @trays.size + 1
  List.filled_by(@trays.size, i => Entry { number: first_number + i, tray: @trays[i] })
}

pub fn Notebook.tallies(self) -> List<Tally> {
  claim result.map(found => found.suspect) == Suspect.all
  claim every found in result {
    found.gaps == @trays.flat_map(tray => evidence.gaps(tray.attempts, found.suspect))
  }

  Suspect.all.map(suspect => tally.tally(@trays, suspect))
}

// One slip, however large, among otherwise exact answers never gets a suspect blamed.
pub proof fn one_slip_blames_nothing(book: Notebook, card: Int) {
  require 0 <= card < 6
  require book.trays.sum(tray => evidence.wrong_answers(tray.attempts)) <= 1
  claim not book.tallies()[card].is_blamed()

  tally.gaps_take_wrong_answers(book.trays, Suspect.all[card])
}

// A verdict depends on its suspect's finished pairs alone, and not on the trays' other rounds,
// their numbers, or any tray that's gone.
pub proof fn only_kept_pairs_have_a_say(one: Notebook, other: Notebook, card: Int) {
  require 0 <= card < 6
  require one.trays.flat_map(tray => evidence.gaps(tray.attempts, Suspect.all[card]))
    == other.trays.flat_map(tray => evidence.gaps(tray.attempts, Suspect.all[card]))

  claim one.tallies()[card].verdict() == other.tallies()[card].verdict()
}
