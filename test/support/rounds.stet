// What the scripts that give random commands on real threads share.

import playback { Clip, Count, Frame, Options }
import tasks

pub fn check(holds: Bool, rule: Str) {
  if not holds { panic("broken: {rule}") }
}

pub fn check_content(frame: Frame, bytes: [u8]) {
  content = bytes.load_le64(bytes.size - 8)
  check(Int(content) == frame.start.micros(), "frames are decoded correctly")
}

pub fn check_buffers() {
  check(playback.status().buffers_out == 0, "every buffer returns to its pool")
}

// Each round's clip is interleaved differently from the last.
pub fn clip_for(round: Int) -> Clip {
  Clip { length: 20s, audio_lag: [0s, 1s, -1s, 1h, -1h][round % 5] }
}

// Returns small pools of random sizes, with no pacing.
pub fn random_options(prime_frames: Count) -> Options {
  Options {
    blocks: 1 + Random.below(3),
    packets_per_block: 1 + Random.below(16),
    packets: 1 + Random.below(8),
    spare_packets: Random.below(64),
    frames: prime_frames + Random.below(3),
    prime_frames,
    is_paced: false,
  }
}

// Sometimes waits, so that commands often find a frame in the presenter's hands. Returns whether
// one of them cut the wait short.
pub fn dawdle() -> Bool { Random.below(4) == 0 and tasks.sleep(200us) is not :woke }
