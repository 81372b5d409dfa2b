// How the pebbles are turned. They share one pose, so it's never a difference between them.
import shading { Vec2, exp, vec2, vec3 }
import extra/space { Quat }
import ../render/studio { Pose }
import ./frames

// Speeds are in radians a second, along the screen's axes.
const gentle_spin = vec2(1.8, 0.5)
const slowest: F32 = 0.04
const fastest: F32 = 8
const friction: F32 = 1.8

// A pointer that has rested for this many milliseconds is setting the pebble down, not flicking it.
const longest_flick = 80.0

// `senses_pressure` is false for a pointer that may report none even while it's down.
data Grip { pointer: Int, senses_pressure: Bool, at: Vec2, time: F64, speed: Vec2 = Vec2.zero() }

pub var pose: Pose = Quat.identity()
pub var has_been_turned = false
var spin = Vec2.zero()
var grip: Grip? = none

// Rolls a pebble's top toward `angle`, by its length in radians.
fn rolled(from: Pose, angle: Vec2) -> Pose {
  turned = Quat.from_rotation_vector(vec3(-angle.y, angle.x, 0)).times(from)
  turned.normalize() else panic("a rotation isn't zero")
}

fn roll(angle: Vec2) { @pose = rolled(@pose, angle) }

pub fn turn_by_hand(angle: Vec2) {
  @has_been_turned = true
  @spin = Vec2.zero()
  roll(angle)
}

// A moving highlight says more than a still one, so each round begins with a little spin. It's
// wound back first by as far as it will coast, so the pebbles stop with their broad sides up.
pub fn roll_in() {
  if @grip is not none { return }
  @pose = Quat.identity()
  if frames.prefers_stillness() { return }
  roll(-gentle_spin / friction)
  @spin = gentle_spin
}

// A drag from the top of a stage to its bottom is about half a turn.
fn place_of(event: PointerEvent) -> Vec2 {
  vec2(F32(event.x), F32(event.y)) * F32(3.0 / max(event.height, 1.0))
}

pub fn grab(event: PointerEvent) {
  if event.button != 0 { return }
  senses_pressure = event.pressure > 0 and not event.touch
  @grip = Grip { pointer: event.id, senses_pressure, at: place_of(event), time: event.time_stamp }
  @spin = Vec2.zero()
}

fn grip_of(event: PointerEvent) -> Grip? {
  if @grip?.pointer == event.id { @grip } else { none }
}

pub fn drag(event: PointerEvent) {
  held = grip_of(event) else return

  // The release goes unheard if a menu takes it, or if the stage was removed during the drag.
  if held.senses_pressure and event.pressure == 0 {
    @grip = none
    return
  }

  moved = place_of(event) - held.at
  seconds = F32(max(event.time_stamp - held.time, 4.0) / 1000.0)
  turn_by_hand(moved)
  @grip = Grip {
    ..held,
    at: place_of(event),
    time: event.time_stamp,
    speed: held.speed.mix(moved / seconds, 0.5),
  }
}

pub fn release(event: PointerEvent) {
  held = grip_of(event) else return
  @grip = none
  if event.time_stamp - held.time < longest_flick and not frames.prefers_stillness() {
    @spin = held.speed.normalize_or_zero() * min(held.speed.length(), fastest)
  }
}

pub fn cancel(event: PointerEvent) {
  if grip_of(event) is not none { @grip = none }
}

task coast {
  run while @spin.length() > slowest

  var ticker = await frames.start()
  loop {
    seconds = await ticker.next()
    roll(@spin * seconds)
    @spin *= exp(-friction * seconds)
  }
}
