// A pebble changes its look one factor at a time, so the player can see what each one was doing.
import ./looks { Factor, Look }

const seconds_per_factor: F32 = 0.6

// `remaining` runs from 1 down to 0 as `former` turns into `look`.
pub data Morph { look: Look, former: Look, remaining: F32 = 0 }

pub fn Morph.new(look: Look) -> Morph { Morph { look, former: look } }

pub fn Morph.has_reached(self, wanted: Look) -> Bool { @look == wanted and @remaining == 0 }

// A change that's under way is finished first, so the picture never jumps.
pub fn Morph.advance(edit self, wanted: Look, seconds: F32) {
  if @remaining == 0
      and Factor.all.first_where(factor => @look.differs_in(wanted, factor)) is some(next) {
    self = Morph { look: @look.borrowing(next, wanted), former: @look, remaining: 1 }
  }

  @remaining = max(@remaining - seconds / seconds_per_factor, 0)
}

test "a morph changes one thing at a time, and arrives even if it's redirected" (
  start: Look,
  detour: Look,
  wanted: Look,
  turn_at: u8,
) {
  var morph = Morph(start)
  for frame in 0..Int(turn_at) + 250 {
    morph.advance(if frame < turn_at { detour } else { wanted }, 0.01)
    expect Factor.all.count(factor => morph.look.differs_in(morph.former, factor)) <= 1
  }

  expect morph.has_reached(wanted)
}
