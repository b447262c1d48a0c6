// Scrubs, pauses and stops at random on real threads, which the simulated tests only stand in for,
// and then plays a two-hour film and a slide show from end to end. A broken rule is a panic.

import playback { Clip, Frame, Options, Outcome, Player, Track }
import tasks

const rounds = 60
const commands_per_round = 100

// Follows what's presented, and what the viewer has been promised.
type Audit {
  targets: List<Duration> = [0s],  // by segment
  acknowledged: Size = 0,
  is_paused: Bool = false,
  segment: Size = 0,
  reached: [Duration?; 2] = [none, none],  // where each track's last frame in this segment ended
}

locked port Viewer = Audit { expect_seek, acknowledge, set_paused, see, has_reached }

fn check(holds: Bool, rule: Str) {
  if not holds { panic("broken: {rule}") }
}

fn Audit.expect_seek(edit self, target: Duration) { @targets.push(target) }

fn Audit.acknowledge(edit self, segment: Size) { @acknowledged = segment }

fn Audit.set_paused(edit self, is_paused: Bool) { @is_paused = is_paused }

fn Audit.has_reached(self, time: Duration) -> Bool { @reached.all(end => end == time) }

fn Audit.see(edit self, frame: Frame, content: u64) {
  check(frame.segment >= @acknowledged, "nothing from before a seek is presented")
  check(Int(content) == frame.start.micros(), "frames are decoded correctly")
  if frame.segment != @segment {
    @segment = frame.segment
    @reached = [none, none]
  }

  has_target = frame.start <= @targets[@segment] < frame.end
  check(not @is_paused or (frame.track is :video and has_target), "a pause only shows a preview")
  match @reached[Int(frame.track)] {
    none => check(has_target, "playback resumes at the requested time")
    some(end) => check(frame.start == end, "no frame is lost or repeated")
  }

  @reached[Int(frame.track)] = frame.end
}

fn present(frame: Frame, bytes: [u8]) -> Outcome {
  Viewer.see(frame, bytes.load_le64(bytes.size - 8))
  :presented
}

// Sometimes dawdles, so that commands often find a frame in the presenter's hands.
fn present_slowly(frame: Frame, bytes: [u8]) -> Outcome {
  if Random.below(4) == 0 and tasks.sleep(200us) is not :woke and Random.below(2) == 0 {
    return :interrupted
  }

  present(frame, bytes)
}

fn seek(target: Duration) {
  Viewer.expect_seek(target)
  Viewer.acknowledge(playback.seek(target))
}

fn resume() {
  Viewer.set_paused(false)
  playback.resume()
}

fn fidget(length: Duration) {
  for _ in 0..commands_per_round {
    match Random.below(6) {
      0 => {
        playback.pause()
        Viewer.set_paused(true)
      }
      1 => resume()
      2 => playback.wait_for_arrival()
      3 => _ = tasks.sleep(Random.below(500) * 1us)
      else => seek(Random.below(length.micros() + 1) * 1us)
    }
  }
}

fn scrub_once(round: Int) {
  clip = Clip { length: 20s, audio_lag: [0s, 1s, -1s, 1h, -1h][round % 5] }
  options = Options {
    blocks: 1 + Random.below(3),
    packets_per_block: 1 + Random.below(16),
    packets: 1 + Random.below(8),
    spare_packets: Random.below(64),
    frames: 2 + Random.below(3),
    is_paced: false,
  }

  with Player = playback.open(clip.media(), options), Viewer = Audit {} {
    playback.run(present_slowly, () => {
      fidget(clip.length)

      // The other rounds stop wherever they happen to be.
      if round % 2 == 0 {
        seek(19s)
        resume()
        tasks.each_index(3, _ => playback.wait_for_end())  // One wake has to reach them all.
        check(Viewer.has_reached(clip.length), "both tracks play to the end")
      }
    })

    check(playback.status().buffers_out == 0, "every buffer returns to its pool")
  }
}

fn play_film() {
  media = Clip { length: 2h, audio_lag: 2h }.media()
  options = Options { video_frame_size: 64, audio_frame_size: 64, is_paced: false }
  with Player = playback.open(media, options), Viewer = Audit {} {
    playback.run(present, playback.wait_for_end)
    check(Viewer.has_reached(2h), "both tracks play to the end")
    check(playback.status().buffers_out == 0, "every buffer returns to its pool")
  }
}

// Priming jumps ahead for the second slide and comes back, and that's all.
fn play_slide_show() {
  media = Clip { length: 2h, video_frame: 10s }.media()
  options = Options { video_frame_size: 64, audio_frame_size: 64, is_paced: false }
  with Player = playback.open(media, options), Viewer = Audit {} {
    playback.run(present, playback.wait_for_end)
    check(Viewer.has_reached(2h), "both tracks play to the end")
    check(playback.status().jumps <= 2, "a file in playing order is read straight on")
  }
}

fn main() {
  for round in 0..rounds { scrub_once(round) }
  play_film()
  play_slide_show()
}
