// The clock that frames are paced by.

import ./options { Options }

// It reads `position` at the time `since`, and stands still if that's none.
//
// The presenter stops it for a pause, and at the target of each new segment. The segment's first
// frame starts it again, or a resume does. So does a release that leaves no frame to present.
pub type MediaClock { pub readonly position: Duration, pub readonly since: MonotonicTime? }

pub fn MediaClock.new() -> MediaClock { MediaClock { position: 0s, since: none } }

pub fn MediaClock.is_running(self) -> Bool { @since is not none }

pub fn MediaClock.read(self, now: MonotonicTime) -> Duration {
  if @since is some(since) { @position + (now - since) } else { @position }
}

pub fn MediaClock.stop_at(edit self, position: Duration) {
  @position = position
  @since = none
}

// Runs from the position that it was last set to. Any time that it has run since is forgotten.
pub fn MediaClock.start(edit self, now: MonotonicTime) { @since = now }

pub fn MediaClock.run_from(edit self, position: Duration, now: MonotonicTime) {
  @position = position
  @since = now
}

// Returns whether the time has come for a frame that's ready, and starts the clock if it's stopped.
// A frame that's too late sets the clock to its own time, and without pacing every frame does.
pub fn MediaClock.pace(edit self, due: Duration, options: Options, now: MonotonicTime) -> Bool {
  if not @is_running() { @start(now) }
  lateness = @read(now) - due
  if options.is_paced and lateness < 0s { return false }
  if not options.is_paced or lateness > options.max_lateness { @run_from(due, now) }
  true
}
