// Adds up a suspect's pairs of trials over several trays. blame.stet explains gaps and pulls.
import ./blame { Blame, Gap, telling_gap }
import ./evidence
import ./figures { Ratio, Root }
import ./rounds { Suspect }
import ./tray { Tray }

const pairs_needed = 4

pub type Verdict = needs_more(pairs: Int) | blamed(Blame) | sways_little | unsettled

pub data Tally { key suspect: Suspect, gaps: List<Gap> }

pub fn tally(trays: [Tray], suspect: Suspect) -> Tally {
  claim result.suspect == suspect
  claim result.gaps == trays.flat_map(tray => evidence.gaps(tray.attempts, suspect))

  Tally { suspect, gaps: trays.flat_map(tray => evidence.gaps(tray.attempts, suspect)) }
}

fn Tally.total_gap(self) -> Int { @gaps.sum(gap => Int(gap)) }

// Each pair's pull, in steps. A float holds a half exactly.
pub fn Tally.pulls(self) -> List<F64> { @gaps.map(gap => F64(gap) / 2.0) }

// The average pull, in steps.
pub fn Tally.average(self) -> Ratio? {
  claim (result is none) == @gaps.is_empty()
  claim if result is some(average) {
    average.top == @gaps.sum(gap => Int(gap)) and average.bottom == 2 * @gaps.size
  }

  if @gaps.is_empty() { none } else { Ratio { top: @total_gap(), bottom: 2 * @gaps.size } }
}

// The margin is three times the pulls' sample standard deviation, over the square root of their
// number. So its square is nine times their variance, over their number.
pub fn Tally.margin(self) -> Root? {
  spec n = @gaps.size
  spec sum = @gaps.sum(gap => Int(gap))
  claim (result is none) == (n < 2)
  claim if result is some(margin) {
    margin.rounded().is_rounded_from_root(9 * squares_about(@gaps, n, sum), 4 * n * n * (n - 1) * n)
  }

  pairs: Int = @gaps.size
  if pairs < 2 { return none }
  proof squares_expand(@gaps, n, sum)

  // A pull is half of a gap, so the pulls have a quarter of the gaps' variance.
  variance = Ratio {
    top: pairs * @gaps.sum(gap => Int(gap) * gap) - @total_gap() * @total_gap(),
    bottom: 4 * pairs * (pairs - 1),
  }

  prove 9 * squares_about(@gaps, n, sum) == 9 * variance.top * n
  Root { square: Ratio { top: 9 * variance.top, bottom: variance.bottom * pairs } }
}

pub fn Tally.verdict(self) -> Verdict {
  spec n = @gaps.size
  spec sum = @gaps.sum(gap => Int(gap))
  spec is_blame_due = sum.abs() >= 3 * n and margin_is_under(@gaps, sum.abs())
  claim if n < 4 { result == :needs_more(4 - n) } else { result is not :needs_more(_) }
  claim (result == :blamed(:passes_for_shine)) == (n >= 4 and is_blame_due and sum > 0)
  claim (result == :blamed(:hides_shine)) == (n >= 4 and is_blame_due and sum < 0)
  claim (result == :sways_little) == (n >= 4 and margin_is_under(@gaps, 3 * n - sum.abs()))

  // One pair, however far it pulls, is never enough for blame.
  claim if result is :blamed(_) { @gaps.count(gap => gap != 0) >= 2 }

  proof one_gap_is_all_scatter(@gaps)
  if @gaps.size < pairs_needed { return :needs_more(pairs_needed - @gaps.size) }

  // These are the average's size, and how far that falls short of a step and a half.
  size = Ratio { top: @total_gap().abs(), bottom: 2 * @gaps.size }
  shortfall = Ratio { ..size, top: telling_gap * @gaps.size - size.top }
  if blame.is_telling(@total_gap(), @gaps.size) and @has_margin_under(size) {
    return :blamed(blame.direction(@total_gap()))
  }

  if @has_margin_under(shortfall) { :sways_little } else { :unsettled }
}

pub fn Tally.is_blamed(self) -> Bool { @verdict() is :blamed(_) }

fn Tally.has_margin_under(self, limit: Ratio) -> Bool {
  spec n = @gaps.size
  claim if n > 0 and limit.bottom == 2 * n { result == margin_is_under(@gaps, limit.top) }

  spec sum = @gaps.sum(gap => Int(gap))
  spec scatter = n * @gaps.sum(gap => Int(gap) * gap) - sum * sum
  proof squares_expand(@gaps, n, sum)
  proof scaling_keeps_order(n, 9 * scatter, limit.top * limit.top * (n - 1))
  proof scaling_keeps_order(4 * n * n, 9 * scatter, limit.top * limit.top * (n - 1))
  @margin() is some(margin) and margin.is_under(limit)
}

// Whether the margin is under `limit` / 2n. Each pull is (n × gap - sum) / 2n from the average.
spec fn margin_is_under(gaps: [Gap], limit: Int) -> Bool {
  (n, sum) = (gaps.size, gaps.sum(gap => Int(gap)))
  limit > 0 and 9 * squares_about(gaps, n, sum) < limit * limit * (n - 1) * n
}

spec fn squares_about(gaps: [Gap], scale: Int, center: Int) -> Int {
  gaps.sum(gap => (scale * gap - center) * (scale * gap - center))
}

proof fn squares_expand(gaps: [Gap], scale: Int, center: Int) {
  claim squares_about(gaps, scale, center) >= 0
  claim squares_about(gaps, scale, center)
    == scale * scale * gaps.sum(gap => Int(gap) * gap)
      - 2 * scale * center * gaps.sum(gap => Int(gap))
      + gaps.size * center * center

  if gaps.size > 0 { squares_expand(gaps[..gaps.size - 1], scale, center) }
}

proof fn scaling_keeps_order(scale: Int, low: Int, high: Int) {
  claim if scale > 0 { (low < high) == (scale * low < scale * high) }
}

proof fn one_gap_is_all_scatter(gaps: [Gap]) {
  spec sum = gaps.sum(gap => Int(gap))
  claim if gaps.count(gap => gap != 0) == 0 { sum == 0 }
  claim if gaps.count(gap => gap != 0) <= 1 { gaps.sum(gap => Int(gap) * gap) == sum * sum }

  if gaps.size > 0 { one_gap_is_all_scatter(gaps[..gaps.size - 1]) }
}

pub proof fn gaps_take_wrong_answers(trays: [Tray], suspect: Suspect) {
  claim trays.flat_map(tray => evidence.gaps(tray.attempts, suspect)).count(gap => gap != 0)
    <= trays.sum(tray => evidence.wrong_answers(tray.attempts))

  if trays.size > 0 { gaps_take_wrong_answers(trays[..trays.size - 1], suspect) }
}
