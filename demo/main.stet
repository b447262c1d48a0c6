// Plays a badly interleaved clip, scrubs through it while every queue is full, drags, lets go, and
// stops.

import playback { Clip, Frame, Options, Outcome, Player }
import tasks

// This runs on the presenter's thread. A real program would draw or play `bytes`.
fn present(frame: Frame, _bytes: [u8]) -> Outcome {
  if frame.track is :video {
    Console.print("  picture {frame.start} to {frame.end}, segment {frame.segment}")
  }

  :presented
}

fn watch() {
  Console.print("play")
  playback.wait_for_arrival()
  _ = tasks.sleep(100ms)

  playback.pause()
  _ = tasks.sleep(500ms)
  Console.print("paused, with {playback.status().blocked.size} of 5 stages blocked")

  Console.print("scrub through 50 places, and let go at 50.13s")
  for second in 1..=50 { _ = playback.seek(second * 1s + 130ms) }
  playback.wait_for_arrival()

  Console.print("resume")
  playback.resume()
  _ = tasks.sleep(130ms)

  drag_back()
}

// A real program would call `drag` for each move of the pointer, and `release` when it's let go.
fn drag_back() {
  Console.print("drag back to 20.13s, in 30 moves")
  for second in reverse 20..50 {
    _ = playback.drag(second * 1s + 130ms)
    _ = tasks.sleep(16ms)
  }

  playback.wait_for_arrival()
  Console.print("nudge one picture forward")
  _ = playback.drag(20_170ms)
  playback.wait_for_arrival()

  Console.print("release, and play on from the next picture")
  _ = playback.release()
  _ = tasks.sleep(130ms)
}

fn main() {
  media = Clip { length: 60s, audio_lag: 3s }.media()
  with Player = playback.open(media, Options { read_time: 5ms, video_decode_time: 2ms }) {
    playback.run(present, watch)

    status = playback.status()
    Console.print("stopped, with {status.buffers_out} buffers out of their pools")
    Console.print("the queues borrowed up to {status.most_borrowed} buffers")
  }
}
