// What the page says about a tray's findings.
import ../rules/evidence { Finding, Verdict }

pub fn listed(words: [Str]) -> Text {
  if words.size < 2 { return words.join("") }
  "{words[..words.size - 1].join(", ")} and {words[words.size - 1]}"
}

pub fn verdict(found: Finding) -> Text {
  (noun, amount) = (found.suspect.noun, found.strength().to_fixed(1))
  match found.verdict() {
    :untested => "Still to be tried on both pebbles."
    :no_clear_effect => "Your trials show no clear pull either way."
    :looked_shinier => "You took {noun} for about {amount} steps of polish."
    :looked_duller => "{found.suspect.label} hid about {amount} steps of polish from you."
  }
}

fn culprits(findings: [Finding], wanted: Verdict) -> Text {
  listed(findings.filter(found => found.verdict() == wanted).map(found => found.suspect.noun))
}

pub fn headline(findings: [Finding]) -> Text {
  (shinier, duller) = (culprits(findings, :looked_shinier), culprits(findings, :looked_duller))
  match (shinier.is_empty(), duller.is_empty()) {
    (true, true) => "No disguise clearly fooled you."
    (false, true) => "You mistook {shinier} for shine."
    (true, false) => "You missed the shine behind {duller}."
    (false, false) => "You mistook {shinier} for shine, and missed the shine behind {duller}."
  }
}

expect listed(["bumps"]) == "bumps" and listed(["a", "b", "c"]) == "a, b and c"
