// Adds up a suspect's pairs of trials over several trays.
//
// A pair's pull is half of its gap. Verdicts are worked out from the gaps, in whole numbers, so
// that a tie is never decided by rounding.
import ./evidence { Gap }
import ./rounds { Suspect }
import ./tray { Tray }

const pairs_needed = 4

// A gap of three is a pull of a step and a half.
const telling_gap = 3
pub const telling_pull = F64(telling_gap) / 2.0

pub type Verdict = needs_more(pairs: Int) | passes_for_shine | hides_shine | seen_past | unsettled

pub data Tally { key suspect: Suspect, gaps: List<Gap> }

pub fn tally(trays: [Tray], suspect: Suspect) -> Tally {
  Tally { suspect, gaps: trays.flat_map(tray => evidence.gaps(tray.attempts, suspect)) }
}

fn Tally.total(self) -> Int { @gaps.sum(gap => Int(gap)) }

// This is n(n - 1) times the sample variance of the n gaps.
fn Tally.scatter(self) -> Int {
  @gaps.size * @gaps.sum(gap => Int(gap) * gap) - @total() * @total()
}

// Compares the margin with `size` / 2n, by squaring both and multiplying out their divisors. The
// result is positive if the margin is the smaller.
fn Tally.lead_over_margin(self, size: Int) -> Int {
  size * size * (@gaps.size - 1) - 9 * @scatter()
}

pub fn Tally.verdict(self) -> Verdict {
  if @gaps.size < pairs_needed { return :needs_more(pairs_needed - @gaps.size) }

  // Over 2n, these are the average's size and how far that falls short of a step and a half.
  size = @total().abs()
  shortfall = telling_gap * @gaps.size - size
  if shortfall <= 0 and @lead_over_margin(size) > 0 {
    return if @total() > 0 { :passes_for_shine } else { :hides_shine }
  }

  if shortfall > 0 and @lead_over_margin(shortfall) > 0 { :seen_past } else { :unsettled }
}

pub fn Tally.is_blamed(self) -> Bool { @verdict() is :passes_for_shine | :hides_shine }

// The rest are in steps, and only for display.
pub fn Tally.pulls(self) -> List<F64> { @gaps.map(gap => F64(gap) / 2.0) }

pub fn Tally.average(self) -> F64? {
  if @gaps.is_empty() { none } else { F64(@total()) / F64(2 * @gaps.size) }
}

pub fn Tally.margin(self) -> F64? {
  if @gaps.size < 2 { return none }
  3.0 * (F64(@scatter()) / F64(@gaps.size - 1)).sqrt() / F64(2 * @gaps.size)
}
