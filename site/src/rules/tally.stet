// Adds up a suspect's pairs of trials over several trays. blame.stet explains gaps and pulls.
import ./blame { Blame, Gap, telling_gap }
import ./evidence
import ./rounds { Suspect }
import ./tenths { Tenths }
import ./tray { Tray }

const pairs_needed = 4

pub type Verdict = needs_more(pairs: Int) | blamed(Blame) | sways_little | unsettled

pub data Tally { key suspect: Suspect, gaps: List<Gap> }

pub fn tally(trays: [Tray], suspect: Suspect) -> Tally {
  claim result.suspect == suspect
  claim result.gaps == trays.flat_map(tray => evidence.gaps(tray.attempts, suspect))

  Tally { suspect, gaps: trays.flat_map(tray => evidence.gaps(tray.attempts, suspect)) }
}

fn Tally.total_gap(self) -> Int { @gaps.sum(gap => Int(gap)) }

// This is n(n - 1) times the sample variance of the n gaps.
fn Tally.scatter(self) -> Int {
  @gaps.size * @gaps.sum(gap => Int(gap) * gap) - @total_gap() * @total_gap()
}

// Compares the margin with `size` / 2n, by squaring both and multiplying out their divisors. The
// result is positive if the margin is the smaller.
fn Tally.lead_over_margin(self, size: Int) -> Int {
  claim if @gaps.size > 0 and size >= 0 { (result > 0) == margin_is_under(@gaps, size) }

  spec (n, sum) = (@gaps.size, @gaps.sum(gap => Int(gap)))
  spec scatter = n * @gaps.sum(gap => Int(gap) * gap) - sum * sum
  proof squares_expand(@gaps, n, sum)
  proof scaling_keeps_order(n, 9 * scatter, size * size * (n - 1))
  size * size * (@gaps.size - 1) - 9 * @scatter()
}

pub fn Tally.verdict(self) -> Verdict {
  spec n = @gaps.size
  spec sum = @gaps.sum(gap => Int(gap))
  spec is_blame_due = sum.abs() >= 3 * n and margin_is_under(@gaps, sum.abs())
  claim if n < 4 { result == :needs_more(4 - n) } else { result is not :needs_more(_) }
  claim (result == :blamed(:passes_for_shine)) == (n >= 4 and is_blame_due and sum > 0)
  claim (result == :blamed(:hides_shine)) == (n >= 4 and is_blame_due and sum < 0)
  claim (result == :sways_little) == (n >= 4 and margin_is_under(@gaps, 3 * n - sum.abs()))

  // One pair, however far it pulls, is never enough for blame.
  claim if result is :blamed(_) { @gaps.count(gap => gap != 0) >= 2 }

  proof one_gap_is_all_scatter(@gaps)
  if @gaps.size < pairs_needed { return :needs_more(pairs_needed - @gaps.size) }

  // Over 2n, these are the average's size and how far that falls short of a step and a half.
  size = @total_gap().abs()
  shortfall = telling_gap * @gaps.size - size
  if blame.is_telling(@total_gap(), @gaps.size) and @lead_over_margin(size) > 0 {
    return :blamed(blame.direction(@total_gap()))
  }

  if shortfall > 0 and @lead_over_margin(shortfall) > 0 { :sways_little } else { :unsettled }
}

// Whether the margin is under `limit` / 2n. Each pull is (n × gap - sum) / 2n from the average.
spec fn margin_is_under(gaps: [Gap], limit: Int) -> Bool {
  (n, sum) = (gaps.size, gaps.sum(gap => Int(gap)))
  limit > 0 and 9 * squares_about(gaps, n, sum) < limit * limit * (n - 1) * n
}

spec fn squares_about(gaps: [Gap], scale: Int, center: Int) -> Int {
  gaps.sum(gap => (scale * gap - center) * (scale * gap - center))
}

proof fn squares_expand(gaps: [Gap], scale: Int, center: Int) {
  claim squares_about(gaps, scale, center) >= 0
  claim squares_about(gaps, scale, center)
    == scale * scale * gaps.sum(gap => Int(gap) * gap)
      - 2 * scale * center * gaps.sum(gap => Int(gap))
      + gaps.size * center * center

  if gaps.size > 0 { squares_expand(gaps[..gaps.size - 1], scale, center) }
}

proof fn scaling_keeps_order(scale: Int, low: Int, high: Int) {
  claim if scale > 0 { (low < high) == (scale * low < scale * high) }
}

proof fn one_gap_is_all_scatter(gaps: [Gap]) {
  spec sum = gaps.sum(gap => Int(gap))
  claim if gaps.count(gap => gap != 0) == 0 { sum == 0 }
  claim if gaps.count(gap => gap != 0) <= 1 { gaps.sum(gap => Int(gap) * gap) == sum * sum }

  if gaps.size > 0 { one_gap_is_all_scatter(gaps[..gaps.size - 1]) }
}

pub proof fn gaps_take_wrong_answers(trays: [Tray], suspect: Suspect) {
  claim trays.flat_map(tray => evidence.gaps(tray.attempts, suspect)).count(gap => gap != 0)
    <= trays.sum(tray => evidence.wrong_answers(tray.attempts))

  if trays.size > 0 { gaps_take_wrong_answers(trays[..trays.size - 1], suspect) }
}

pub fn Tally.is_blamed(self) -> Bool { @verdict() is :blamed(_) }

// These two are the figures on a card, in steps.
pub fn Tally.rounded_average(self) -> Tenths? {
  claim (result is none) == @gaps.is_empty()
  claim if result is some(shown) {
    shown.is_rounded_from(@gaps.sum(gap => Int(gap)), 2 * @gaps.size)
  }

  if @gaps.is_empty() { none } else { tenths.of_ratio(@total_gap(), 2 * @gaps.size) }
}

pub fn Tally.rounded_margin(self) -> Tenths? {
  spec n = @gaps.size
  spec sum = @gaps.sum(gap => Int(gap))
  claim (result is none) == (n < 2)

  // The margin's square is nine times the pulls' sample variance, over n.
  claim if result is some(shown) {
    shown.is_rounded_from_root(9 * squares_about(@gaps, n, sum), 4 * n * n * (n - 1) * n)
  }

  pairs: Int = @gaps.size
  if pairs < 2 { return none }
  (top, bottom) = (9 * @scatter(), 4 * pairs * pairs * (pairs - 1))
  proof squares_expand(@gaps, n, sum)
  prove 9 * squares_about(@gaps, n, sum) == top * n
  tenths.of_root(top, bottom)
}

// The rest are in steps, and only for drawing.
pub fn Tally.pulls(self) -> List<F64> { @gaps.map(gap => F64(gap) / 2.0) }

pub fn Tally.average(self) -> F64? {
  if @gaps.is_empty() { none } else { F64(@total_gap()) / F64(2 * @gaps.size) }
}

pub fn Tally.margin(self) -> F64? {
  if @gaps.size < 2 { return none }
  3.0 * (F64(@scatter()) / F64(@gaps.size - 1)).sqrt() / F64(2 * @gaps.size)
}
