// Scrubs, pauses and stops at random on real threads, which the simulated tests only stand in for,
// and then plays a two-hour film and a slide show from end to end. A broken rule is a panic.

import playback { Clip, Frame, Options, Outcome, Player, Track }
import tasks
import ./support/rounds { check, check_buffers, check_content, clip_for, dawdle, random_options }

const round_count = 60
const commands_per_round = 100

// Follows what's presented, and what the viewer has been promised.
type Audit {
  targets: List<Duration> = [0s],  // by segment
  acknowledged: Size = 0,
  is_paused: Bool = false,
  segment: Size = 0,
  reached: [Duration?; 2] = [none, none],  // where each track's last frame in this segment ended
}

locked port Viewer = Audit { expect_seek, acknowledge, set_paused, see, has_reached }

fn Audit.expect_seek(edit self, target: Duration) { @targets.push(target) }

fn Audit.acknowledge(edit self, segment: Size) { @acknowledged = segment }

fn Audit.set_paused(edit self, is_paused: Bool) { @is_paused = is_paused }

fn Audit.has_reached(self, time: Duration) -> Bool { @reached.all(end => end == time) }

fn Audit.see(edit self, frame: Frame) {
  check(frame.segment >= @acknowledged, "nothing from before a seek is presented")
  if frame.segment != @segment {
    @segment = frame.segment
    @reached = [none, none]
  }

  has_target = frame.start <= @targets[@segment] < frame.end
  check(not @is_paused or (frame.track is :video and has_target), "a pause only shows a preview")
  match @reached[Int(frame.track)] {
    none => check(has_target, "playback resumes at the requested time")
    some(end) => check(frame.start == end, "no frame is lost or repeated")
  }

  @reached[Int(frame.track)] = frame.end
}

fn present(frame: Frame, bytes: [u8]) -> Outcome {
  check_content(frame, bytes)
  Viewer.see(frame)
  :presented
}

fn present_slowly(frame: Frame, bytes: [u8]) -> Outcome {
  if dawdle() and Random.below(2) == 0 { return :interrupted }
  present(frame, bytes)
}

fn seek(target: Duration) {
  Viewer.expect_seek(target)
  Viewer.acknowledge(playback.seek(target))
}

fn resume() {
  Viewer.set_paused(false)
  playback.resume()
}

fn fidget(length: Duration) {
  for _ in 0..commands_per_round {
    match Random.below(6) {
      0 => {
        playback.pause()
        Viewer.set_paused(true)
      }
      1 => resume()
      2 => playback.wait_for_arrival()
      3 => _ = tasks.sleep(Random.below(500) * 1us)
      else => seek(Random.below(length.micros() + 1) * 1us)
    }
  }
}

fn scrub_once(round: Int) {
  clip = clip_for(round)
  with Player = playback.open(clip.media(), random_options(prime_frames: 2)), Viewer = Audit {} {
    playback.run(present_slowly, () => {
      fidget(clip.length)

      // The other rounds stop wherever they happen to be.
      if round % 2 == 0 {
        seek(19s)
        resume()
        tasks.each_index(3, _ => playback.wait_for_end())  // One wake has to reach them all.
        check(Viewer.has_reached(clip.length), "both tracks play to the end")
      }
    })

    check_buffers()
  }
}

// Plays a clip from end to end, and returns how often the reader jumped.
fn play_through(clip: Clip) -> Size {
  options = Options { video_frame_size: 64, audio_frame_size: 64, is_paced: false }
  with Player = playback.open(clip.media(), options), Viewer = Audit {} {
    playback.run(present, playback.wait_for_end)
    check(Viewer.has_reached(clip.length), "both tracks play to the end")
    check_buffers()
    playback.status().jumps
  }
}

fn main() {
  for round in 0..round_count { scrub_once(round) }
  _ = play_through(Clip { length: 2h, audio_lag: 2h })

  // Priming jumps ahead for the second slide and comes back, and that's all.
  jumps = play_through(Clip { length: 2h, video_frame: 10s })
  check(jumps <= 2, "a file in playing order is read straight on")
}
