// What the page says about a round.
import ../rules/rounds { Attempt, Kind, Side }

pub fn steps(count: Int) -> Text { count.abs().with_noun("step", "steps") }

pub table wearer_name(wearer: Side) -> Str {
  :yours     => "your pebble"
  :reference => "the reference"
}

pub fn challenge(kind: Kind) -> Text {
  match kind {
    :mixed => "Match the shine"
    :control => "No disguise this time"
    :trial(suspect, _) => "Only the {suspect.factor.label.lower_ascii()} differs"
  }
}

pub fn hint(kind: Kind) -> Text {
  match kind {
    :mixed =>
      "Shape, color and lighting all differ. Slide the tumbler until the two finishes seem equal."
    :control =>
      "These two differ only in polish. How close can you get when nothing is fooling you?"
    :trial(suspect, wearer) =>
      "The suspect is {suspect.noun}, on {wearer_name(wearer)}. Can you see past it?"
  }
}

pub fn outcome(miss: Int) -> Text {
  if miss == 0 { return "An exact match" }
  if miss > 0 { "Overpolished by {steps(miss)}" } else { "Stopped {steps(miss)} early" }
}

pub fn short_outcome(miss: Int) -> Text {
  if miss > 0 { "{miss} over" } else if miss < 0 { "{-miss} early" } else { "Exact" }
}

pub table disguise(kind: Kind) -> Text {
  :mixed                      => "All three\ndiffered"
  :control                    => "No\ndisguise"
  :trial(suspect, :yours)     => "{suspect.label}\non yours"
  :trial(suspect, :reference) => "{suspect.label}\non reference"
}

// A miss has the same color everywhere. A tone's name is its class in style.css, and `dot` is for
// plain text.
pub table Tone | dot: Str {
  over         | "🟠"
  early        | "🔵"
  exact        | "🟢"
}

pub fn tone(miss: Int) -> Tone {
  if miss > 0 { :over } else if miss < 0 { :early } else { :exact }
}

pub fn comparison(attempt: Attempt) -> Text {
  "You chose step {attempt.answer}, and the reference is at step {attempt.round.target}."
}

expect [-2, -1, 0, 3].map(outcome)
  == ["Stopped 2 steps early", "Stopped 1 step early", "An exact match", "Overpolished by 3 steps"]
