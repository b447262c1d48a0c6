// Reading a file in time, however it's interleaved, as a caller sees it.

import playback { Clip, Options, Player, Track }
import playback { open, run, seek, status, wait_for_arrival, wait_for_end }
import sim
import ./viewer { Recording, Screen, record, small, worst_lateness }

with Screen = Recording {}

test "frames are presented at their times, however the file is interleaved" {
  sim.set_max_delay(0ms)
  media = Clip { length: 20s, audio_lag: each(0s, 3s, -3s, 1h, -1h) }.media()
  options = Options { video_frame_size: 8, read_time: 10ms, video_decode_time: 5ms }
  with Player = open(media, options) { run(record, wait_for_end) }

  all = Screen.all()
  expect all.size == 500 + 1000
  expect all.all(seen => seen.at - all[0].at == seen.frame.start)
}

type FrameMilliseconds = Int where 10 <= it <= 250
type LagMilliseconds = Int where -6000 <= it <= 6000

test "no frame is late, whatever the tracks' frame rates and interleaving" (
  dense: Track,
  sparse_frame: FrameMilliseconds,
  lag: LagMilliseconds,
) {
  set_time_limit(120s)
  sim.set_max_delay(0ms)
  media = Clip {
    length: 6s,
    video_frame: if dense is :video { 10ms } else { sparse_frame * 1ms },
    audio_frame: if dense is :audio { 10ms } else { sparse_frame * 1ms },
    audio_lag: lag * 1ms,
  }.media()

  // Eight frames last 80 ms or more. That's time to read through all the packets that a track can
  // hold or borrow, which is six blocks, and to jump there and back.
  options = Options {
    ..small,
    packets_per_block: 8,
    packets: 32,
    spare_packets: 16,
    frames: 8,
    prime_frames: 8,
    read_time: 9ms,
  }

  with Player = open(media, options) { run(record, wait_for_end) }
  expect worst_lateness() == 0s
}

test "a jump cuts short the read that it makes useless" {
  sim.set_max_delay(0ms)
  options = Options { ..small, read_time: 1m, split_time: 1ms }
  with Player = open(Clip { length: 10s, audio_lag: 1h }.media(), options) {
    started = Clock.monotonic()
    run(record, () => {
      wait_for_arrival()

      // The first block's four pictures are split. Then the second block is given up for the first
      // block of sound, and two of its packets are split.
      expect Clock.monotonic() - started == 2 * 1m + 6 * 1ms and status().jumps == 1
    })
  }
}

test "a seek doesn't wait for one track's queue to fill, however long that queue is" {
  sim.set_max_delay(0ms)
  media = Clip { length: 400s, audio_lag: each(1h, -1h) }.media()
  with Player = open(media, Options { packets: each(32, 8192), read_time: 10ms }) {
    _ = seek(10s)
    started = Clock.monotonic()
    run(record, wait_for_arrival)

    // That's one block of each track.
    expect Clock.monotonic() - started == 2 * 10ms
  }
}

test "a slide show's sound doesn't stall while later pictures are read" {
  sim.set_max_delay(0ms)
  media = Clip { length: 100s, video_frame: 1s }.media()
  with Player = open(media, Options { video_frame_size: 8, audio_frame_size: 8, read_time: 50ms }) {
    run(record, wait_for_end)
  }

  expect worst_lateness() == 0s
}

test "a file that's stored in playing order plays with no frame late" {
  set_time_limit(120s)
  sim.set_max_delay(0ms)
  (length, video_frame, audio_frame, read_time) = each(
    (120s, 1s, 10ms, 100ms),
    (120s, 1s, 10ms, 200ms),
    (120s, 1s, 20ms, 300ms),
    (120s, 10ms, 1s, 100ms),
    (20s, 40ms, 1ms, 30ms),
  )

  with Player = open(Clip { length, video_frame, audio_frame }.media(), Options { read_time }) {
    run(record, wait_for_end)
  }

  expect Screen.all().size == length / video_frame + length / audio_frame
  expect worst_lateness() == 0s
}

type DenseMilliseconds = Int where 1 <= it <= 40
type Ratio = Int where 1 <= it <= 400

test "once primed, a file in playing order is read straight on, whatever its frame rates" (
  dense: Track,
  milliseconds: DenseMilliseconds,
  ratio: Ratio,
  has_spare: Bool,
) {
  set_time_limit(120s)
  sim.set_max_delay(0ms)
  frame = milliseconds * 1ms
  media = Clip {
    length: 1000 * frame,
    video_frame: if dense is :video { frame } else { ratio * frame },
    audio_frame: if dense is :audio { frame } else { ratio * frame },
  }.media()

  // A block holds at least 32 of the short frames, so the reads only just have to keep up.
  options = Options {
    spare_packets: if has_spare { 256 } else { 0 },
    video_frame_size: 8,
    audio_frame_size: 8,
    read_time: 30 * frame,
  }

  with Player = open(media, options) {
    run(record, () => {
      wait_for_arrival()
      jumps = status().jumps
      wait_for_end()

      // It may still have to go back for what priming passed over.
      expect status().jumps <= jumps + 1
    })
  }

  expect worst_lateness() == 0s
}

test "a picture that's slow to decode isn't held up by the sound's full queue" {
  sim.set_max_delay(0ms)

  // All the sound that can be buffered lasts for 140 ms.
  clip = Clip { length: 10s, video_frame: 1s, audio_frame: 10ms, audio_lag: each(0s, 1h, -1h) }
  options = Options { ..small, read_time: 1ms, video_decode_time: each(100ms, 150ms, 900ms) }
  with Player = open(clip.media(), options) { run(record, wait_for_end) }
  expect worst_lateness() == 0s
}

test "a slide that takes longer to decode than the sound's buffers last is fetched early" {
  sim.set_max_delay(0ms)
  media = Clip { length: 60s, video_frame: 10s, audio_frame: 10ms }.media()
  with Player = open(media, Options { video_decode_time: 4s }) {
    started = Clock.monotonic()
    run(record, wait_for_end)
    expect Screen.all()[0].at - started == 8s and Clock.monotonic() - started == 68s
  }

  expect Screen.all().size == 6006 and worst_lateness() == 0s
}
