// Polish comes in numbered steps, each of which is a day in the tumbler.

pub const first_step = 1
pub const last_step = 20

pub type Step = Int where first_step <= it <= last_step

// How a surface treats light, in thousandths. `blur` is how far it smears a reflection, `luster` is
// how strongly it reflects, and `frost` is how much of it is still finely pitted. Other files can't
// build one, so every finish comes from `Finish.at`.
pub type Finish { pub readonly blur: Int, pub readonly luster: Int, pub readonly frost: Int }

// The eye judges blur by ratio, so each step has about a seventh less than the one before.
const blurs = [
  700, 600, 514, 441, 378, 324, 277, 238, 204, 175, 150, 128, 110, 94, 81, 69, 59, 51, 43, 37,
]

pub fn Finish.at(step: Step) -> Finish {
  Finish { blur: blurs[step - first_step], luster: 400 + 30 * step, frost: 50 * (last_step - step) }
}

// Equal steps have the same finish, and no others do, so a match has just one right answer.
pub proof fn finishes_follow_steps(a: Step, b: Step) {
  claim (Finish.at(a) == Finish.at(b)) == (a == b)
}

// More time in the tumbler never makes a pebble duller in any way.
pub proof fn tumbling_adds_gloss(earlier: Step, later: Step) {
  require earlier < later
  claim Finish.at(later).blur < Finish.at(earlier).blur
  claim Finish.at(later).luster > Finish.at(earlier).luster
  claim Finish.at(later).frost < Finish.at(earlier).frost
}

// The tumbler stops at either end of its range.
pub fn nearest_step(wanted: Int) -> Step {
  claim if first_step <= wanted <= last_step { result == wanted }

  wanted.clamp(first_step, last_step)
}

expect [-3, 1, 12, 20, 21].map(wanted => Int(nearest_step(wanted))) == [1, 1, 12, 20, 20]
