// Drags and lets go at random on real threads, which the simulated tests only stand in for, and
// then across a two-hour film. A broken rule is a panic.

import playback { Clip, Frame, Outcome, Player }
import tasks
import ./support/rounds { check, check_buffers, check_content, clip_for, dawdle, random_options }

const round_count = 40
const commands_per_round = 200
const picture = 40ms

// Follows what's presented, and what the viewer has been promised.
type Audit {
  acknowledged: Size = 0,
  drag: Size? = none,  // the newest drag's number
  last: Frame? = none,
  count: Size = 0,
}

locked port Viewer = Audit { acknowledge, see, on_screen, seen }

fn Audit.acknowledge(edit self, segment: Size, is_drag: Bool) {
  @acknowledged = segment
  if is_drag { @drag = segment }
}

fn Audit.on_screen(self) -> Frame? { @last }

fn Audit.seen(self) -> Size { @count }

fn Audit.see(edit self, frame: Frame) {
  check(frame.segment >= @acknowledged, "nothing from before a drag's beginning or end comes")
  check(frame.segment != @drag or frame.track is :video, "a drag has no sound")
  check(frame != @last, "nothing is presented twice running")
  if @last is some(last) and last.segment == @drag and frame.segment == last.segment + 1 {
    check(frame != Frame { ..last, segment: frame.segment }, "a release repeats no picture")
  }

  @last = frame
  @count += 1
}

fn present(frame: Frame, bytes: [u8]) -> Outcome {
  check_content(frame, bytes)
  Viewer.see(frame)
  :presented
}

fn present_slowly(frame: Frame, bytes: [u8]) -> Outcome {
  if dawdle() { return :interrupted }
  present(frame, bytes)
}

fn drag(time: Duration) -> Size {
  segment = playback.drag(time)
  Viewer.acknowledge(segment, true)
  segment
}

fn rest_at(time: Duration) {
  segment = drag(time)
  playback.wait_for_arrival()
  check(
    Viewer.on_screen() is some(frame)
      and frame.segment == segment
      and frame.start <= time < frame.end,
    "a drag rests on the wanted picture",
  )
}

// Lets go wherever the drag has got to. The pause keeps later frames from hiding how that ends.
fn let_go_at(time: Duration) {
  playback.pause()
  _ = drag(time)
  _ = tasks.sleep(Random.below(500) * 1us)
  Viewer.acknowledge(playback.release(), false)
  playback.wait_for_arrival()
  check(
    Viewer.on_screen() is some(frame) and frame.track is :video and frame.start <= time < frame.end,
    "a release leaves its picture on screen",
  )
}

fn fidget(length: Duration) {
  var time = 0s
  for _ in 0..commands_per_round {
    step = if Random.below(4) == 0 { Random.below(length.ms()) } else { Random.below(401) - 200 }
    time = (time.ms() + step).floor_mod(length.ms()) * 1ms
    match Random.below(13) {
      0 => playback.pause()
      1 => playback.resume()
      2 => Viewer.acknowledge(playback.release(), false)
      3 | 4 => rest_at(time)
      5 | 6 => _ = tasks.sleep(Random.below(500) * 1us)
      7 => let_go_at(time)
      else => _ = drag(time)
    }
  }
}

fn drag_once(round: Int) {
  clip = clip_for(round)
  with Player = playback.open(clip.media(), random_options(prime_frames: 1)), Viewer = Audit {} {
    playback.run(present_slowly, () => fidget(clip.length))
    check_buffers()
  }
}

// The viewer never waits, and is never at the same place twice running.
fn drag_without_rest() {
  with Player = playback.open(Clip { length: 2h }.media()), Viewer = Audit {} {
    _ = drag(0s)
    playback.run(present, () => {
      started = Clock.monotonic()
      while Viewer.seen() < 500 {
        _ = drag(Random.below(2h.ms()) * 1ms)
        check(Clock.monotonic() - started < 60s, "pictures keep coming")
      }
    })
  }
}

// With one self-contained picture in the film, nudges that decoded from there would take hours.
fn nudge_far_from_a_key() {
  media = Clip { length: 2h, key_interval: 1_000_000 }.media()
  with Player = playback.open(media), Viewer = Audit {} {
    playback.run(present, () => for left in reverse 1..=5000 { rest_at(2h - left * picture) })
    check_buffers()
  }
}

// Only the drag has to decode the whole film.
fn let_go_far_from_a_key() {
  media = Clip { length: 2h, key_interval: 1_000_000, audio_lag: 1h }.media()
  with Player = playback.open(media), Viewer = Audit {} {
    playback.run(present, () => {
      rest_at(2h - 5 * picture)
      before = Viewer.seen()
      Viewer.acknowledge(playback.release(), false)
      playback.wait_for_end()
      check(
        Viewer.seen() - before == 4 + 10,
        "a release plays the later pictures and all the sound",
      )
    })

    check_buffers()
  }
}

fn main() {
  for round in 0..round_count { drag_once(round) }
  drag_without_rest()
  nudge_far_from_a_key()
  let_go_far_from_a_key()
}
