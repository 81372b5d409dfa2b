// What the page says about a tray's findings, and about the notebook's.
import ../rules/evidence { Finding, Verdict }
import ../rules/links
import ../rules/tally { Tally }
import ../rules/tenths { Tenths }
import ../rules/tray { Tray }

pub fn listed(words: [Str]) -> Text {
  if words.size < 2 { return words.join("") }
  "{words[..words.size - 1].join(", ")} and {words[words.size - 1]}"
}

pub fn verdict(found: Finding) -> Text {
  (label, amount) = (found.suspect.label, found.rounded_strength())
  match found.verdict() {
    :untested => "Still to be tried on both pebbles."
    :no_clear_effect => "No clear sign that this fooled you."
    :looked_shinier => "{label} passed for about {amount} steps of polish."
    :looked_duller => "{label} hid about {amount} steps of polish."
  }
}

fn culprits(findings: [Finding], wanted: Verdict) -> Text {
  listed(findings.filter(found => found.verdict() == wanted).map(found => found.suspect.noun))
}

pub fn headline(findings: [Finding]) -> Text {
  (shinier, duller) = (culprits(findings, :looked_shinier), culprits(findings, :looked_duller))
  match (shinier.is_empty(), duller.is_empty()) {
    (true, true) => "No disguise clearly fooled you."
    (false, true) => "You may have mistaken {shinier} for shine."
    (true, false) => "You may have missed the shine behind {duller}."
    (false, false) =>
      "You may have mistaken {shinier} for shine, and missed the shine behind {duller}."
  }
}

pub fn notebook_verdict(found: Tally) -> Text {
  match found.verdict() {
    :needs_more(pairs) => "Needs {pairs.with_noun("more pair", "more pairs")} of trials."
    :passes_for_shine => "Passes for {worth(found)}."
    :hides_shine => "Hides {worth(found)}."
    :sways_little => "This sways you little, if at all."
    :unsettled => "Not settled yet."
  }
}

fn worth(found: Tally) -> Text {
  average = found.rounded_average() else panic("blame takes four pairs")
  margin = found.rounded_margin() else panic("blame takes four pairs")
  "{average.abs()} steps of polish, give or take {margin}"
}

fn signed(steps: Tenths) -> Text {
  if steps > 0 { "+{steps}" } else if steps < 0 { "−{steps.abs()}" } else { "{steps}" }
}

pub fn figures(found: Tally) -> Text {
  average = found.rounded_average() else return "No pairs yet"
  start = "{found.gaps.size.with_noun("pair", "pairs")} · average {signed(average)}"
  if found.rounded_margin() is some(margin) { "{start} · margin {margin}" } else { start }
}

fn blamed(tallies: [Tally], wanted: tally.Verdict) -> Text {
  listed(tallies.filter(found => found.verdict() == wanted).map(found => found.suspect.noun))
}

pub fn notebook_headline(tallies: [Tally]) -> Text {
  (shinier, duller) = (blamed(tallies, :passes_for_shine), blamed(tallies, :hides_shine))
  match (shinier.is_empty(), duller.is_empty()) {
    (true, true) => "Nothing is known to fool you yet."
    (false, true) => "You mistake {shinier} for shine."
    (true, false) => "You miss the shine behind {duller}."
    (false, false) => "You mistake {shinier} for shine, and miss the shine behind {duller}."
  }
}

// A report quotes the notebook only when that blames something.
pub fn notebook_line(tallies: [Tally]) -> Text? {
  if not tallies.any(found => found.is_blamed()) { return none }
  "Your notebook says: {notebook_headline(tallies)}"
}

fn dot(miss: Int) -> Str {
  if miss > 0 { "🟠" } else if miss < 0 { "🔵" } else { "🟢" }
}

// This is for pasting into a message. `address` is the page's own.
pub fn summary(results: Tray, tallies: [Tally], address: Str) -> Text {
  var text = """
    How Polished Is That Pebble?
    {results.attempts.map(attempt => dot(attempt.miss())).join("")}
    {results.exact_matches()} exact, and {results.rounded_average_miss()} steps off on average.
    “{headline(results.findings())}”
    """

  if notebook_line(tallies) is some(line) { text.add("\n{line}") }
  "{text}\nTry my tray: {links.link_to(results, address)}"
}

expect listed(["bumps"]) == "bumps" and listed(["a", "b", "c"]) == "a, b and c"

expect [-125, -4, 0, 250].map(hundredths => signed(tenths.of_ratio(hundredths, 100)))
  == ["−1.3", "0.0", "0.0", "+2.5"]
