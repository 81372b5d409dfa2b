// The page mustn't give the reference's step away before the answer. To see that it doesn't, the
// tests compare twins, which are rounds that differ only in their match. There are two searches:
// - `twin_seed` is for the page test here, which plays each twin's tray from its first round. The
//   earlier rounds show in the tray's wells, so their kinds have to be the same too. One twin for
//   each round will do.
// - `twins_for_each_match` is for test/hidden_step.mjs, which needs a twin at every matching step.
//   That script gives its twins the same saved answers, so their earlier rounds don't matter.
import json
import test_tabs { BrowserTab, css }
import ../helpers { answer, answered, next_round_of, open_tray, tumbler, whole_game }
import ../rules/plan { Lineup }
import ../rules/rounds { Round, highest_target, lowest_target }
import ../rules/tray { Tray, well_count }

with test_tabs

test "in every round, the reference's step shows after the answer and not before" {
  var saved = Tray(7, lineup: each(Lineup.usual, :unusual))
  tab = open_tray(saved)
  for step in whole_game {
    target = next_round_of(saved).target
    expect tab.texts(css(".step"))[0] == "Step ?" and tab.count(css(".scale .target")) == 0
    answer(tab, step)
    expect tab.texts(css(".step")) == ["Step {target}", "Step {step}"]
    expect tab.texts(css(".scale .target")) == ["{target}"]
    tab.press("enter")
    saved = answered(saved, [step])
  }
}

// These are the rounds of a player who never misses.
fn flawless_rounds(seed: u32, lineup: Lineup) -> List<Round> {
  plan.rounds_for(seed, lineup, lineup.suspects[0])
}

fn look_alike(one: Round, other: Round) -> Bool {
  (one.kind, one.reference, one.yours, one.start)
    == (other.kind, other.reference, other.yours, other.start)
}

// Finds a seed whose round at `position` is seed 7's with another matching step, and which has had
// the same kinds of round before it.
fn twin_seed(lineup: Lineup, position: Int) -> u32 {
  ours = flawless_rounds(7, lineup)
  for seed in 0..1_000_000 {
    theirs = flawless_rounds(u32(seed), lineup)
    (one, other) = (ours[position], theirs[position])
    if look_alike(one, other)
        and ours[..position + 1].map(it => it.kind) == theirs[..position + 1].map(it => it.kind)
        and one.target != other.target {
      return u32(seed)
    }
  }

  panic("there's no twin")
}

// All of the page's words and controls. The scale may only mark the step that the tumbler is at.
fn appearance(tab: BrowserTab) -> Text {
  spoken_step = tab.attribute(tumbler, "aria-valuetext") else ""
  expect tab.texts(css(".scale [class]:not([class=''])")) == [tab.value(tumbler)]
  "{tab.title()}\n{tab.screen()}\n{spoken_step}"
}

// How a round looks as it opens, and then with the tumbler at each step.
fn appearances(seed: u32, lineup: Lineup, position: Int) -> List<Text> {
  answers = flawless_rounds(seed, lineup)[..position].map(round => Int(round.target))
  tab = open_tray(answered(Tray(seed, lineup: lineup), answers))
  var seen: List<Text> = [appearance(tab)]
  for step in 1..=20 {
    tab.type(tumbler, "{step}")
    seen.push(appearance(tab))
  }

  tab.close()
  seen
}

test "until the answer, no word or mark on the page depends on the matching step" {
  set_time_limit(120s)
  (lineup, position) = (each(Lineup.usual, :unusual), each(0..well_count))
  expect appearances(7, lineup, position)
    == appearances(twin_seed(lineup, position), lineup, position)
}

// For each round of seed 7's flawless tray, these are the first seeds that have the same round in
// that place with its match at step 5, at step 6 and so on.
fn twins_for_each_match(lineup: Lineup) -> List<List<u32>> {
  ours = flawless_rounds(7, lineup)
  var twins = List.filled(well_count, Map<Int, u32>()), seed: u32 = 0
  while twins.any(seeds => seeds.size <= highest_target - lowest_target) {
    for position, other in flawless_rounds(seed, lineup) {
      if look_alike(ours[position], other) { _ = twins[position].get_or_insert(other.target, seed) }
    }

    seed += 1
  }

  twins.map(
    seeds => seeds.keys().sorted().map(target => seeds.get(target) else panic("it's a key"))
  )
}

const twin_seeds: [u8] = embed "twin_seeds.json"

test "test/hidden_step.mjs has the right seeds" {
  set_time_limit(120s)
  lineup = each(Lineup.usual, :unusual)
  expect json.decode<List<List<u32>>>(twin_seeds.utf8_lossy()) == twins_for_each_match(lineup)
}
