// What the page's animations share.

pub fn prefers_stillness() -> Bool { Window.matches_media("(prefers-reduced-motion: reduce)") }

pub type Ticker { last_frame: F64 }

pub fn start() -> Ticker { Ticker { last_frame: await Window.next_frame() } }

// Waits for a frame, and returns the seconds since the last. A hidden tab gets no frames, so a long
// gap counts as a short one.
pub fn Ticker.next(edit self) -> F32 {
  now = await Window.next_frame()
  F32(min(now - replace(edit @last_frame, now), 250.0) / 1000.0)
}
