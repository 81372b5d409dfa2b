// What the page says about a tray's findings.
import ../rules/evidence { Finding, Verdict }
import ../rules/tray { Tray }

pub fn listed(words: [Str]) -> Text {
  if words.size < 2 { return words.join("") }
  "{words[..words.size - 1].join(", ")} and {words[words.size - 1]}"
}

pub fn verdict(found: Finding) -> Text {
  (label, amount) = (found.suspect.label, found.strength().to_fixed(1))
  match found.verdict() {
    :untested => "Still to be tried on both pebbles."
    :no_clear_effect => "No clear sign that this fooled you."
    :looked_shinier => "{label} passed for about {amount} steps of polish."
    :looked_duller => "{label} hid about {amount} steps of polish."
  }
}

fn culprits(findings: [Finding], wanted: Verdict) -> Text {
  listed(findings.filter(found => found.verdict() == wanted).map(found => found.suspect.noun))
}

pub fn headline(findings: [Finding]) -> Text {
  (shinier, duller) = (culprits(findings, :looked_shinier), culprits(findings, :looked_duller))
  match (shinier.is_empty(), duller.is_empty()) {
    (true, true) => "No disguise clearly fooled you."
    (false, true) => "You may have mistaken {shinier} for shine."
    (true, false) => "You may have missed the shine behind {duller}."
    (false, false) =>
      "You may have mistaken {shinier} for shine, and missed the shine behind {duller}."
  }
}

fn dot(miss: Int) -> Str {
  if miss > 0 { "🟠" } else if miss < 0 { "🔵" } else { "🟢" }
}

// This is for pasting into a message.
pub fn summary(results: Tray) -> Text {
  """
    How Polished Is That Pebble?
    {results.attempts.map(attempt => dot(attempt.miss())).join("")}
    {results.exact_matches()} exact, and {results.average_miss().to_fixed(1)} steps off on average.
    “{headline(results.findings())}”
    """
}

expect listed(["bumps"]) == "bumps" and listed(["a", "b", "c"]) == "a, b and c"
