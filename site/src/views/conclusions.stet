// What the page says about a tray's findings, and about the notebook's.
import ../rules/blame { Blame }
import ../rules/evidence { Finding }
import ../rules/figures { Ratio, Tenths }
import ../rules/links
import ../rules/rounds { Suspect }
import ../rules/tally { Tally }
import ../rules/tray { Tray }
import ./wording

pub fn listed(words: [Str]) -> Text {
  if words.size < 2 { return words.join("") }
  "{words[..words.size - 1].join(", ")} and {words[words.size - 1]}"
}

pub fn tray_verdict(found: Finding) -> Text {
  (label, amount) = (found.suspect.label, found.strength().rounded())
  match found.verdict() {
    :untested => "Still to be tried on both pebbles."
    :no_clear_effect => "No clear sign that this fooled you."
    :blamed(:passes_for_shine) => "{label} passed for about {amount} steps of polish."
    :blamed(:hides_shine) => "{label} hid about {amount} steps of polish."
  }
}

pub fn notebook_verdict(found: Tally) -> Text {
  match found.verdict() {
    :needs_more(pairs) => "Needs {pairs.with_noun("more pair", "more pairs")} of trials."
    :blamed(:passes_for_shine) => "Passes for {worth(found)}."
    :blamed(:hides_shine) => "Hides {worth(found)}."
    :sways_little => "This sways you little, if at all."
    :unsettled => "Not settled yet."
  }
}

fn worth(found: Tally) -> Text {
  average = found.average() else panic("blame takes four pairs")
  margin = found.margin() else panic("blame takes four pairs")
  "{average.rounded().abs()} steps of polish, give or take {margin.rounded()}"
}

fn signed(steps: Tenths) -> Text {
  if steps > 0 { "+{steps}" } else if steps < 0 { "−{steps.abs()}" } else { "{steps}" }
}

pub fn caption(found: Tally) -> Text {
  average = found.average() else return "No pairs yet"
  start = "{found.gaps.size.with_noun("pair", "pairs")} · average {signed(average.rounded())}"
  if found.margin() is some(margin) { "{start} · margin {margin.rounded()}" } else { start }
}

// One tray is only a hint, so its headline hedges where the notebook's doesn't.
table Judge | you: Str       | mistake: Str | miss: Str | blames_nothing: Str {
  tray      | "You may have" | "mistaken"   | "missed"  | "No disguise clearly fooled you."
  notebook  | "You"          | "mistake"    | "miss"    | "Nothing is known to fool you yet."
}

// `culprits` gives the suspects that the judge blames in one way.
fn headline(judge: Judge, culprits: fn(Blame) -> List<Suspect>) -> Text {
  passing = listed(culprits(:passes_for_shine).map(suspect => suspect.noun))
  hiding = listed(culprits(:hides_shine).map(suspect => suspect.noun))
  mistook = "{judge.mistake} {passing} for shine"
  missed = "{judge.miss} the shine behind {hiding}"
  match (passing.is_empty(), hiding.is_empty()) {
    (true, true) => judge.blames_nothing
    (false, true) => "{judge.you} {mistook}."
    (true, false) => "{judge.you} {missed}."
    (false, false) => "{judge.you} {mistook}, and {missed}."
  }
}

pub fn tray_headline(findings: [Finding]) -> Text {
  headline(:tray, way => findings.filter(it => it.verdict() == :blamed(way)).map(it => it.suspect))
}

pub fn notebook_headline(tallies: [Tally]) -> Text {
  headline(
    :notebook,
    way => tallies.filter(it => it.verdict() == :blamed(way)).map(it => it.suspect),
  )
}

// A report quotes the notebook only when that blames something.
pub fn notebook_line(tallies: [Tally]) -> Text? {
  if not tallies.any(found => found.is_blamed()) { return none }
  "Your notebook says: {notebook_headline(tallies)}"
}

// This is for pasting into a message. `address` is the page's own.
pub fn summary(results: Tray, tallies: [Tally], address: Str) -> Text {
  var text = """
    How Polished Is That Pebble?
    {results.attempts.map(attempt => wording.tone(attempt.miss()).dot).join("")}
    {results.exact_matches()} exact, and {results.average_miss().rounded()} steps off on average.
    “{tray_headline(results.findings())}”
    """

  if notebook_line(tallies) is some(line) { text.add("\n{line}") }
  "{text}\nTry my tray: {links.link_to(results, address)}"
}

expect listed(["bumps"]) == "bumps" and listed(["a", "b", "c"]) == "a, b and c"

expect [-125, -4, 0, 250].map(top => signed(Ratio { top, bottom: 100 }.rounded()))
  == ["−1.3", "0.0", "0.0", "+2.5"]
