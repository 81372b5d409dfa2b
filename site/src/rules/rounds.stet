// A round sets a reference pebble beside the player's, and says how the two are disguised.
import json { Json }
import ./looks { Factor, Look }
import ./polish { Step, first_step, last_step }

// Something that a player might mistake for shine, or for the lack of it.
pub table Suspect | factor: Factor | label: Str     | noun: Str {
  bumps           | :shape         | "Bumps"        | "bumps"
  facets          | :shape         | "Facets"       | "facets"
  darkness        | :color         | "Dark color"   | "dark color"
  speckles        | :color         | "Speckles"     | "speckles"
  cloud           | :light         | "Cloudy light" | "cloudy light"
  sunset          | :light         | "Sunset light" | "sunset light"
}

// Returns the look with this suspect in it.
pub table Suspect.put_on(self, look: Look) -> Look {
  :bumps    | _ => Look { ..look, shape: :bumpy }
  :facets   | _ => Look { ..look, shape: :faceted }
  :darkness | _ => Look { ..look, color: :black }
  :speckles | _ => Look { ..look, color: :speckled }
  :cloud    | _ => Look { ..look, light: :overcast }
  :sunset   | _ => Look { ..look, light: :sunset }
}

// Every suspect is compared with its part of this look.
pub const plain_look = Look { shape: :smooth, color: :cream, light: :noon }

pub fn Suspect.take_off(self, look: Look) -> Look { look.borrowing(@factor, plain_look) }

pub type Side = reference | yours

// In a mixed round everything differs, and in a control nothing does. In a trial, one pebble wears
// one suspect.
pub type Kind = mixed | control | trial(suspect: Suspect, wearer: Side)

// The reference keeps this far from both ends of the range, so a player can miss in either
// direction.
const room_to_miss = 4
pub const lowest_target = first_step + room_to_miss
pub const highest_target = last_step - room_to_miss

pub type Target = Int where lowest_target <= it <= highest_target

// The player's pebble starts at one end of the range, which gives no hint of the answer.
pub table Start | step: Step {
  rough         | first_step
  glassy        | last_step
}

pub type Round {
  pub readonly kind: Kind,
  pub readonly reference: Look,
  pub readonly yours: Look,
  pub readonly target: Target,
  pub readonly start: Start,
}
  // A trial changes its suspect's factor and no other.
  claim if @kind is :trial(suspect, _) {
    (@reference.shape != @yours.shape) == (suspect.factor == :shape)
      and (@reference.color != @yours.color) == (suspect.factor == :color)
      and (@reference.light != @yours.light) == (suspect.factor == :light)
  }
  // A miss is never blamed on a suspect that was on the other pebble, or wasn't there at all.
  claim if @kind is :trial(suspect, wearer) {
    if wearer == :yours {
      @yours == suspect.put_on(@reference)
    } else {
      @reference == suspect.put_on(@yours)
    }
  }
  claim if @kind is :control { @reference == @yours }
  claim if @kind is :mixed {
    @reference.shape != @yours.shape
      and @reference.color != @yours.color
      and @reference.light != @yours.light
  }

pub Suspect is Json
pub Side is Json
pub Kind is Json
pub Start is Json
pub Round is Json

// Both pebbles get the two factors that aren't on trial from `setting`.
pub fn trial(suspect: Suspect, wearer: Side, setting: Look, target: Target, start: Start) -> Round {
  (plain, disguised) = (suspect.take_off(setting), suspect.put_on(setting))
  (reference, yours) = if wearer == :yours { (plain, disguised) } else { (disguised, plain) }
  Round { kind: :trial(suspect, wearer), reference, yours, target, start }
}

pub fn control(look: Look, target: Target, start: Start) -> Round {
  Round { kind: :control, reference: look, yours: look, target, start }
}

pub fn mixed(reference: Look, yours: Look, target: Target, start: Start) -> Round {
  proved require reference.shape != yours.shape
  proved require reference.color != yours.color
  proved require reference.light != yours.light

  Round { kind: :mixed, reference, yours, target, start }
}

// A round that has been played.
pub data Attempt { round: Round, answer: Step }

pub Attempt is Json

// This is positive if the player overpolished, and negative if they stopped early.
pub type Miss = Int where first_step - last_step <= it <= last_step - first_step

pub fn Attempt.miss(self) -> Miss { @answer - @round.target }
