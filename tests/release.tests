// Letting go of a drag, as a caller sees it.

import playback { Clip, Frame, Media, Options, Outcome, Packet, Player, Track }
import playback { drag, open, pause, release, resume, run, seek, status, stop }
import playback { wait_for_arrival, wait_for_end }
import sim
import tasks
import ./viewer { Recording, Screen, film, pictures, record, rest_at, seen_in, shown_in, sounds }

with Screen = Recording {}

test "a paused release presents nothing, and a resume goes on with the next picture" {
  with Player = open(film()) {
    pause()
    run(record, () => {
      wait_for_arrival()
      expect rest_at(5_300ms) == [100, 132]
      expect (status().phase, status().position, status().segment) == (:dragging, 5_300ms, 1)

      expect release() == 2
      wait_for_arrival()
      _ = tasks.sleep(each(0s, 1s))
      expect shown_in(2) == []
      expect (status().phase, status().position, status().segment) == (:paused, 5_300ms, 2)

      resume()
      _ = tasks.sleep(1s)
      expect shown_in(2)[..3] == ["audio 265", "video 133", "audio 266"]
    })
  }
}

test "a release far from a self-contained picture arrives promptly, with the tracks in step" {
  sim.set_max_delay(0ms)
  with Player = open(film(key_interval: 250), Options { read_time: 5ms, video_decode_time: 5ms }) {
    arrived = run(record, () => {
      expect rest_at(9_600ms).last() == 240
      released = Clock.monotonic()
      _ = release()
      wait_for_arrival()
      now = Clock.monotonic()
      expect now - released <= 40ms
      _ = tasks.sleep(1s)
      now
    })

    expect shown_in(2)[..4] == ["audio 480", "audio 481", "video 241", "audio 482"]
    for seen in seen_in(2) { expect seen.at - arrived == seen.frame.start - 9_600ms }
  }
}

fn names(track: Track, from: Int, end: Int) -> List<Text> {
  List.filled_by(end - from, at => "{track} {from + at}")
}

test "in a badly interleaved file, a release plays every later frame once" {
  media = Clip { length: 120s, audio_lag: 10s }.media()
  with Player = open(media, Options { read_time: 40ms }) {
    run(record, () => {
      expect rest_at(21_300ms).last() == 532
      _ = release()
      wait_for_end()
    })
  }

  shown = shown_in(2)
  expect shown[..3] == ["audio 1065", "video 533", "audio 1066"]
  expect shown.filter(name => name.starts_with("video")) == names(:video, 533, 3000)
  expect shown.filter(name => name.starts_with("audio")) == names(:audio, 1065, 6000)
}

test "a release on the last picture only has sound left to play" {
  with Player = open(film()) {
    run(record, () => {
      expect rest_at(119_970ms).last() == 2999
      _ = release()
      wait_for_end()
    })
  }

  expect shown_in(2) == ["audio 5998", "audio 5999"]
}

test "without sound, the next picture still waits for its time" {
  sim.set_max_delay(0ms)
  with Player = open(Media.new(pictures(120s))) {
    run(record, () => {
      _ = rest_at(5_300ms)
      (released, before) = (Clock.monotonic(), Screen.all().size)
      _ = release()
      _ = tasks.sleep(1s)
      expect shown_in(2)[..2] == ["video 133", "video 134"]
      expect Screen.all()[before].at - released == 20ms
    })
  }
}

test "with nothing left to play, the position runs on to the end unless playback is paused" {
  sim.set_max_delay(0ms)
  is_paused = each(false, true)
  with Player = open(Media.new(pictures(4s))) {
    if is_paused { pause() }
    run(record, () => {
      _ = rest_at(3_970ms)
      _ = release()
      expect (status().phase, status().position)
        == (if is_paused { :paused } else { :playing }, 3_970ms)
      _ = tasks.sleep(1s)
      expect shown_in(2) == []
      expect (status().phase, status().position)
        == if is_paused { (:paused, 3_970ms) } else { (:ended, 4s) }
    })
  }
}

test "a release waits for slow sound, with the position at its time" {
  with Player = open(film(), Options { audio_decode_time: 100ms }) {
    run(record, () => {
      _ = rest_at(5_300ms)
      _ = release()
      _ = tasks.sleep(150ms)
      expect shown_in(2) == [] and (status().phase, status().position) == (:priming, 5_300ms)
      _ = tasks.sleep(1s)
      expect shown_in(2)[..2] == ["audio 265", "video 133"]
    })
  }
}

test "a seek to where a drag rests presents the picture again" {
  with Player = open(film()) {
    pause()
    run(record, () => {
      _ = rest_at(5_300ms)
      expect seek(5_300ms) == 2
      wait_for_arrival()
      expect shown_in(2) == ["video 132"]
    })
  }
}

test "a drag after a release starts afresh, and a stop straight after one returns every buffer" {
  with Player = open(film()) {
    pause()
    run(record, () => {
      _ = rest_at(5_300ms)
      _ = release()
      wait_for_arrival()
      expect rest_at(5_300ms, segment: 3) == [100, 132]
      _ = release()
      stop()
    })

    expect status().position == 5_300ms and status().buffers_out == 0
  }
}

test "a release presents its picture if the drag hasn't" {
  sim.set_max_delay(0ms)
  with Player = open(film(), Options { video_decode_time: 5ms }) {
    pause()
    run(record, () => {
      // The screen has nothing of the drag's, the stand-in, or the picture on either side.
      if each<Duration?>(none, 4s, 5_260ms, 5_340ms) is some(time) { _ = rest_at(time) }
      _ = drag(5_300ms)
      expect release() == 2
      wait_for_arrival()
      expect shown_in(2) == ["video 132"]
    })
  }
}

test "a release after a move away and back only decodes what the next picture still needs" {
  sim.set_max_delay(0ms)

  // The move away has taken three packets: 133 to 135, or else 100 to 102.
  (away, next_packet) = each((5_600ms, 100), (5_200ms, 103))
  with Player = open(film(), Options { video_decode_time: 5ms }) {
    run(record, () => {
      _ = rest_at(5_300ms)
      _ = drag(away)
      _ = tasks.sleep(12ms)
      _ = drag(5_300ms)
      released = Clock.monotonic()
      _ = release()
      wait_for_arrival()
      expect Clock.monotonic() - released == (135 - next_packet) * 5ms

      _ = tasks.sleep(1s)
      expect shown_in(1).last() == "video 132"
      expect shown_in(2)[..3] == ["audio 265", "video 133", "audio 266"]
    })
  }
}

test "a release after the pictures have ended plays the sound from its time" {
  with Player = open(Media.new(pictures(4s) + sounds(6s))) {
    run(record, () => {
      expect rest_at(5_300ms) == [50, 99]
      _ = release()
      wait_for_end()
    })
  }

  expect shown_in(2) == names(:audio, 265, 300)
}

// Holds a picture of the first drag until it's canceled, and takes another 100 ms to answer.
fn hold(picture: Int, outcome: Outcome, frame: Frame, bytes: [u8]) -> Outcome {
  if frame.segment == 1 and frame.number == picture {
    _ = tasks.sleep(forever)
    _ = tasks.uncanceled(1s, () => tasks.sleep(100ms))
    if outcome is :interrupted { return :interrupted }
  }

  record(frame, bytes)
}

test "the output's answer for the picture that it holds settles whether a release shows its own" {
  sim.set_max_delay(0ms)
  (held, outcome, is_on_screen) = each(
    (132, Outcome.presented, true),
    (132, Outcome.interrupted, false),
    (133, Outcome.presented, false),
    (133, Outcome.interrupted, true),
  )

  with Player = open(film()) {
    pause()
    run(
      (frame, bytes) => hold(held, outcome, frame, bytes),
      () => {
        for time in [5_300ms, held * 40ms, 5_300ms] {
          _ = drag(time)
          _ = tasks.sleep(1s)
        }

        // The tracks are primed long before the answer, which a second caller still has to wait
        // for.
        released = Clock.monotonic()
        tasks.each_index(2, caller => {
          if caller == 0 { expect release() == 2 }
          wait_for_arrival()
          expect Clock.monotonic() - released == 100ms and Screen.all().last()?.frame.number == 132
        })

        expect shown_in(2) == if is_on_screen { [] } else { ["video 132"] }
        before = shown_in(2).size
        resume()
        _ = tasks.sleep(1s)
        expect shown_in(2)[before..before + 3] == ["audio 265", "video 133", "audio 266"]
      },
    )

    expect status().buffers_out == 0
  }
}

test "a release hasn't reached the end while the last picture may be still to show" {
  outcome = each(Outcome.all)
  with Player = open(Media.new(pictures(4s))) {
    _ = drag(3_970ms)
    run(
      (frame, bytes) => hold(99, outcome, frame, bytes),
      () => {
        _ = tasks.sleep(1s)
        tasks.each_index(2, caller => {
          if caller == 0 {
            _ = release()
          } else {
            _ = tasks.sleep(50ms)
            expect (status().phase, status().position) == (:priming, 3_970ms)
          }

          wait_for_end()
          expect shown_in(1) + shown_in(2) == ["video 50", "video 99"]
        })
      },
    )
  }
}

type Command = seek | drag | stop

test "a second caller's command wins over a release that's waiting for the output's answer" {
  sim.set_max_delay(0ms)
  (command, outcome) = (each(Command.all), each(Outcome.all))
  with Player = open(film()) {
    pause()
    _ = drag(5_300ms)
    run(
      (frame, bytes) => hold(132, outcome, frame, bytes),
      () => {
        tasks.each_index(2, caller => {
          _ = tasks.sleep(1s + caller * 50ms)
          match (caller, command) {
            (0, _) => _ = release()
            (_, :seek) => _ = seek(20s)
            (_, :drag) => _ = drag(20s)
            (_, :stop) => stop()
          }
        })

        _ = tasks.sleep(1s)
      },
    )

    expect shown_in(2) == [] and shown_in(3) == if command is :stop { [] } else { ["video 500"] }
    expect status().buffers_out == 0
  }
}

// A drag command, and how long the viewer stays there.
data Move { to: Duration, stay: Duration }

// Rests at `time` in a film with one self-contained picture in 250, makes the moves and lets go.
// Returns how long the release took to arrive, after playing on for a second.
fn time_release(
  read_time: Duration,
  time: Duration,
  moves: [Move],
  present: concurrent fn(Frame, [u8]) -> Outcome,
) -> Duration {
  sim.set_max_delay(0ms)
  with Player = open(film(key_interval: 250), Options { read_time, video_decode_time: 5ms }) {
    run(present, () => {
      _ = rest_at(time)
      for move in moves {
        _ = drag(move.to)
        if move.stay > 0s { _ = tasks.sleep(move.stay) }
      }

      released = Clock.monotonic()
      expect release() == 2
      wait_for_arrival()
      took = Clock.monotonic() - released
      _ = tasks.sleep(1s)
      took
    })
  }
}

test "a slip of the pointer only slows a release if it sent the decoder back" {
  (read_time, slip, limit) =
    each((40ms, 9_560ms, 60ms), (40ms, 9s, 60ms), (40ms, 60_500ms, 60ms), (5ms, 9_560ms, 1_190ms))

  moves = [Move { to: slip, stay: 16ms }, Move { to: 9_600ms, stay: 16ms }]
  expect time_release(read_time, 9_600ms, moves, record) <= limit
  expect shown_in(2)[..4] == ["audio 480", "audio 481", "video 241", "audio 482"]
}

test "a release just after a nudge presents its picture, and goes on from the one before" {
  nudge = Move { to: 9_640ms, stay: each(0ms, 2ms) }
  expect time_release(5ms, 9_600ms, [nudge], record) <= 40ms
  expect shown_in(2)[..4] == ["video 241", "audio 482", "audio 483", "video 242"]
}

test "a release after a nudge and back keeps the next picture that the nudge decoded" {
  moves = [Move { to: 9_640ms, stay: 2ms }, Move { to: 9_600ms, stay: 0ms }]
  expect time_release(5ms, 9_600ms, moves, record) <= 40ms
  expect shown_in(2)[..4] == ["audio 480", "audio 481", "video 241", "audio 482"]
}

// Waits for the screen's refresh before each picture, and gives up if that's canceled.
fn refresh(frame: Frame, bytes: [u8]) -> Outcome {
  if frame.track is :video and tasks.sleep(16ms) is not :woke { return :interrupted }
  record(frame, bytes)
}

test "a release that interrupts its picture at the output decodes no earlier one" {
  expect time_release(5ms, 9_600ms, [Move { to: 9_640ms, stay: 10ms }], refresh) <= 60ms
  expect shown_in(1).last() == "video 240" and shown_in(2).count(name => name == "video 241") == 1
}

test "a release on the way to its picture goes on from where the decoder has got to" {
  expect time_release(5ms, 0s, [Move { to: 9_600ms, stay: 1s }], record) <= 300ms
  expect shown_in(2)[..4] == ["video 240", "audio 480", "audio 481", "video 241"]
}

test "a release doesn't wait again for a picture that the output didn't take" {
  sim.set_max_delay(0ms)
  (picture, outcome) = (each(100, 132), each(Outcome.all))
  with Player = open(film(), Options { video_decode_time: 1s, prime_frames: 1 }) {
    pause()
    _ = drag(picture * 40ms)
    run(
      (frame, bytes) => hold(picture, outcome, frame, bytes),
      () => {
        _ = tasks.sleep(1m)
        _ = release()
        answered = Clock.monotonic()
        wait_for_arrival()

        // Priming only has to decode the next picture if this one isn't to come.
        expect Clock.monotonic() - answered == if outcome is :presented { 1s } else { 0s }
        expect (shown_in(1) + shown_in(2)).last() == "video {picture}"
      },
    )
  }
}

test "a seek straight after a release decodes from its own self-contained picture" {
  sim.set_max_delay(0ms)
  with Player = open(film(key_interval: 250), Options { read_time: 5ms, video_decode_time: 5ms }) {
    run(record, () => {
      _ = rest_at(9_600ms)
      _ = drag(9_640ms)
      _ = tasks.sleep(2ms)
      _ = drag(9_600ms)
      _ = release()

      sought = Clock.monotonic()
      expect seek(9_640ms) == 3
      wait_for_arrival()

      // That's one read, and then pictures 0 to 242.
      expect Clock.monotonic() - sought == 1_220ms
      _ = tasks.sleep(1s)
    })
  }

  expect shown_in(2) == []
  expect shown_in(3)[..4] == ["video 241", "audio 482", "audio 483", "video 242"]
}
