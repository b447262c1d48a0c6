// What the tests of the public calls share: media to play, outputs that record, and ways to read
// what they recorded.

import playback { Clip, Frame, Media, Options, Outcome, Packet, Track, drag, wait_for_arrival }
import tasks
import ./model { Expected }

pub type Percent = Int where 0 <= it <= 100  // of the media's length
pub type Gap = Int where 0 <= it <= 12       // milliseconds between commands
pub type Caller = Int where 0 <= it < 3

// With these sizes, every queue soon fills.
pub const small = Options {
  blocks: 2,
  packets_per_block: 4,
  packets: 4,
  spare_packets: 8,
  frames: 2,
  video_frame_size: 8,
  audio_frame_size: 8,
}

pub fn film(key_interval: Size = 50) -> Media { Clip { length: 120s, key_interval }.media() }

// One track's packets. As in a clip, a frame's content is its start in microseconds.
pub fn steady_track(
  track: Track,
  length: Duration,
  frame: Duration,
  key_interval: Size = 1,
) -> List<Packet> {
  List.filled_by(length / frame, number => Packet {
    track,
    duration: frame,
    is_key: number % key_interval == 0,
    content: u64((frame * number).micros()),
  })
}

// A film's pictures alone.
pub fn pictures(length: Duration) -> List<Packet> { steady_track(:video, length, 40ms, 50) }

// A film's sound alone.
pub fn sounds(length: Duration) -> List<Packet> { steady_track(:audio, length, 20ms) }

// Silent slides of 10 s each.
pub fn slides(count: Size = 3) -> Media { Media.new(steady_track(:video, count * 10s, 10s)) }

pub data Seen { frame: Frame, content: u64, at: MonotonicTime }

pub fn Seen.as_expected(self) -> Expected {
  Frame { track, number, start, end, .. } = @frame
  Expected { track, number, start, end, content: @content }
}

// Keeps what was presented, and when.
pub data Recording { seen: List<Seen> = [], cancels: Size = 0 }

pub fn Recording.add(edit self, take seen: Seen) { @seen.push(seen) }

pub fn Recording.all(self) -> List<Seen> { @seen }

pub fn Recording.add_cancel(edit self) { @cancels += 1 }

pub fn Recording.cancel_count(self) -> Size { @cancels }

pub locked port Screen = Recording { add, all, add_cancel, cancel_count }

pub fn record(frame: Frame, bytes: [u8]) -> Outcome {
  Screen.add(Seen { frame, content: bytes.load_le64(0), at: Clock.monotonic() })
  :presented
}

// Takes a frame, and then waits until it's canceled.
pub fn jam(frame: Frame, bytes: [u8]) -> Outcome {
  _ = record(frame, bytes)
  _ = tasks.sleep(forever)
  Screen.add_cancel()
  :interrupted
}

// An output that's slow, and presents its frame even if it's interrupted.
pub fn stubborn(frame: Frame, bytes: [u8]) -> Outcome {
  _ = tasks.uncanceled(1s, () => tasks.sleep(2ms))
  record(frame, bytes)
}

pub data Broken {}  // an output's own failure

pub fn seen_in(segment: Int) -> List<Seen> {
  Screen.all().filter(seen => seen.frame.segment == segment)
}

// Returns what was presented in a segment, in the model's terms.
pub fn presented_in(segment: Int) -> List<Expected> {
  seen_in(segment).map(seen => seen.as_expected())
}

// Names the frames of a clip that were presented in a segment, and checks their content.
pub fn shown_in(segment: Int) -> List<Text> {
  seen_in(segment).map(seen => {
    expect Int(seen.content) == seen.frame.start.micros()
    "{seen.frame.track} {seen.frame.number}"
  })
}

// Returns the most that any frame was presented after its time.
pub fn worst_lateness() -> Duration {
  all = Screen.all()
  (all.map(seen => (seen.at - all[0].at - seen.frame.start).micros()).max() else 0) * 1us
}

// Drags to `time`, waits for arrival, and returns the pictures that came meanwhile.
pub fn rest_at(time: Duration, segment: Int = 1) -> List<Size> {
  before = shown_in(segment).size
  expect drag(time) == segment
  wait_for_arrival()
  expect shown_in(segment).all(name => name.starts_with("video"))
  seen_in(segment)[before..].map(seen => seen.frame.number)
}
