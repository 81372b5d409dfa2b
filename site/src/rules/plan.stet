// Plans a tray's twelve rounds from its seed.
import json { Json }
import random { Rng }
import ./looks { Color, Light, Look, Shape }
import ./rounds { Round, Side, Start, Suspect, Target, highest_target, lowest_target, plain_look }

// A tray looks into one suspect for each factor.
pub table Lineup | suspects: [Suspect; 3]        | next: Lineup {
  usual          | [:bumps, :darkness, :cloud]   | :unusual
  unusual        | [:facets, :speckles, :sunset] | :usual
}

pub Lineup is Json

// There are two mixed rounds, a control, a pair of trials for each suspect, another pair for
// `retried`, and a last round in which the player's pebble wears all three suspects.
pub fn rounds_for(seed: u32, lineup: Lineup, retried: Suspect) -> List<Round> {
  claim result.size == 12
  claim every i in [0, 1, 11] { result[i].kind == :mixed }
  claim result[2].kind == :control
  claim every i in 0..3 { are_a_pair(result[3 + i], result[6 + i], lineup.suspects[i]) }
  claim are_a_pair(result[9], result[10], retried)
  claim every suspect in lineup.suspects { suspect.put_on(result[11].yours) == result[11].yours }

  var rng = random.new(seed)
  [first, second, third] = lineup.suspects
  opening = mixed_round(edit rng, opening_look, :rough)
  warm_up = mixed_round(edit rng, any_setting(edit rng), :glassy)
  control = rounds.control(any_setting(edit rng), any_target(edit rng), :rough)
  shape = trial_pair(edit rng, first)
  color = trial_pair(edit rng, second)
  light = trial_pair(edit rng, third)

  // The retrial starts from the other end of the range, so it can't repeat an earlier round. The
  // tray relies on that to tell its rounds apart.
  earlier = if retried == first { shape } else if retried == second { color } else { light }
  retrial = trial_pair(edit rng, retried, used_start: earlier.0.start)
  disguised = first.put_on(second.put_on(third.put_on(plain_look)))
  finale = rounds.mixed(plain_look, disguised, any_target(edit rng), :rough)

  // The halves of the first pairs are kept apart, so that one's answer is less fresh in the other.
  [
    opening,
    warm_up,
    control,
    shape.0,
    color.0,
    light.0,
    shape.1,
    color.1,
    light.1,
    retrial.0,
    retrial.1,
    finale,
  ]
}

// Whether the round can come at this position. That depends on which suspect is retried, and a tray
// decides that afresh after each answer.
pub spec fn has_round(seed: u32, lineup: Lineup, position: Int, round: Round) -> Bool {
  opaque
  any retried: Suspect { rounds_for(seed, lineup, retried).get(position) == round }
}

pub proof fn no_round_comes_twice(seed: u32, lineup: Lineup, one: Int, other: Int, round: Round) {
  claim if has_round(seed, lineup, one, round) and has_round(seed, lineup, other, round) {
    one == other
  }
}

// The two try the suspect once on each pebble, with the same looks and from the same start. A
// player who gives both the same answer has misses under three steps apart, which is too little for
// blame.
spec fn are_a_pair(one: Round, other: Round, suspect: Suspect) -> Bool {
  (one.reference, one.yours, one.start) == (other.yours, other.reference, other.start)
    and (one.kind == :trial(suspect, :yours) or other.kind == :trial(suspect, :yours))
    and (one.kind == :trial(suspect, :reference) or other.kind == :trial(suspect, :reference))
    and -3 < one.target - other.target < 3
}

// The first reference shows the window plainly, which teaches the player what to look for.
const opening_look = Look { shape: :smooth, color: :red, light: :noon }

fn mixed_round(edit rng: Rng, reference: Look, start: Start) -> Round {
  yours = Look {
    shape: pick(edit rng, Shape.all.filter(shape => shape != reference.shape)),
    color: pick(edit rng, Color.all.filter(color => color != reference.color)),
    light: pick(edit rng, Light.all.filter(light => light != reference.light)),
  }

  rounds.mixed(reference, yours, any_target(edit rng), start)
}

// A pair shares its setting, its start and roughly its match, so that any pull that those have
// cancels out.
fn trial_pair(edit rng: Rng, suspect: Suspect, used_start: Start? = none) -> (Round, Round) {
  claim are_a_pair(result.0, result.1, suspect) and used_start != result.0.start

  setting = any_setting(edit rng)
  start = pick(edit rng, Start.all.filter(end => used_start != end))
  wearers: (Side, Side) = if rng.chance(0.5) { (:yours, :reference) } else { (:reference, :yours) }
  first = rounds.trial(suspect, wearers.0, setting, any_target(edit rng), start)
  second = rounds.trial(suspect, wearers.1, setting, target_near(edit rng, first.target), start)
  (first, second)
}

// A setting has a rich color and a bright window, so there's always a highlight to judge by.
fn any_setting(edit rng: Rng) -> Look {
  Look {
    shape: pick(edit rng, Shape.all),
    color: pick(edit rng, [Color.red, :green, :blue, :honey]),
    light: pick(edit rng, [Light.noon, :sunset, :skylight]),
  }
}

fn any_target(edit rng: Rng) -> Target { rng.between(lowest_target, highest_target) }

// Always using the same step would let a pair's first answer give away its second.
fn target_near(edit rng: Rng, other: Target) -> Target {
  rng.between(max(other - 2, lowest_target), min(other + 2, highest_target))
}

fn pick<T: Copy>(edit rng: Rng, choices: [T]) -> T { choices[rng.below(choices.size)] }
