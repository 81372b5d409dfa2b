// What a tray and the notebook share when they judge a suspect.
//
// A suspect that looks like shine makes the player stop early when their own pebble wears it, and
// overpolish when the reference does. A habit of always going too far moves both misses the same
// way. So trials are counted in pairs, one on each pebble, and only their difference matters. That
// difference is the pair's gap, and half of it is the pair's pull.
//
// Blame always takes an average pull of a step and a half. The two rules differ in how they guard
// against chance. A tray (evidence.stet) has few pairs, and asks that each of them pulled the same
// way. The notebook (tally.stet) waits for four, and asks that their average is above its margin.
import ./polish { first_step, last_step }

// A pair's miss with the suspect on the reference, less its miss with it on the player's pebble.
// The rules count in gaps, which are whole numbers, so that a tie is never decided by rounding.
pub type Gap = Int where 2 * (first_step - last_step) <= it <= 2 * (last_step - first_step)

// Anyone slips by a step, so a suspect has to pull by a step and a half, which is a gap of three.
pub const telling_gap = 3

pub type Blame = passes_for_shine | hides_shine

pub fn is_telling(total_gap: Int, pairs: Size) -> Bool { total_gap.abs() >= telling_gap * pairs }

pub fn direction(total_gap: Int) -> Blame {
  if total_gap > 0 { :passes_for_shine } else { :hides_shine }
}
