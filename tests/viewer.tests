// What the tests of dragging and releasing share: outputs that record, and a film to drag through.

import playback { Clip, Frame, Media, Outcome, drag, wait_for_arrival }
import tasks

pub data Seen { frame: Frame, content: u64, at: MonotonicTime }
pub data Recording { seen: List<Seen> = [], cancels: Size = 0 }

pub fn Recording.add(edit self, take seen: Seen) { @seen.push(seen) }

pub fn Recording.all(self) -> List<Seen> { @seen }

pub fn Recording.add_cancel(edit self) { @cancels += 1 }

pub fn Recording.cancel_count(self) -> Size { @cancels }

pub locked port Screen = Recording { add, all, add_cancel, cancel_count }

pub fn record(frame: Frame, bytes: [u8]) -> Outcome {
  Screen.add(Seen { frame, content: bytes.load_le64(0), at: Clock.monotonic() })
  :presented
}

// Takes a frame, and then waits until it's canceled.
pub fn jam(frame: Frame, bytes: [u8]) -> Outcome {
  _ = record(frame, bytes)
  _ = tasks.sleep(forever)
  Screen.add_cancel()
  :interrupted
}

// Names the frames of a clip that were presented in a segment, and checks their content.
pub fn shown_in(segment: Int) -> List<Text> {
  Screen.all().filter(seen => seen.frame.segment == segment).map(seen => {
    expect Int(seen.content) == seen.frame.start.micros()
    "{seen.frame.track} {seen.frame.number}"
  })
}

// Drags to `time`, waits for arrival, and returns the pictures that came meanwhile.
pub fn rest_at(time: Duration, segment: Int = 1) -> List<Size> {
  before = shown_in(segment).size
  expect drag(time) == segment
  wait_for_arrival()
  expect shown_in(segment).all(name => name.starts_with("video"))
  Screen.all()
    .filter(seen => seen.frame.segment == segment)[before..]
    .map(seen => seen.frame.number)
}

pub fn film(key_interval: Size = 50) -> Media { Clip { length: 120s, key_interval }.media() }

// An output that's slow, and presents its frame even if it's interrupted.
pub fn stubborn(frame: Frame, bytes: [u8]) -> Outcome {
  _ = tasks.uncanceled(1s, () => tasks.sleep(2ms))
  record(frame, bytes)
}
