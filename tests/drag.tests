// Dragging, as a caller sees it.

import playback { Frame, Media, Options, Packet, Player }
import playback { drag, open, pause, release, resume, run, seek, status, stop }
import playback { wait_for_arrival, wait_for_end }
import sim
import tasks
import ./model { Expected, Runs }
import ./viewer { Caller, Gap, Percent, Recording, Screen }
import ./viewer { film, jam, record, rest_at, seen_in, shown_in, small, sounds, stubborn }

with Screen = Recording {}

test "a move shows a stand-in only if that's nearer than the picture on screen" {
  with Player = open(film()) {
    run(record, () => {
      _ = rest_at(5_300ms)
      expect rest_at(5_310ms) == []
      expect rest_at(5_320ms) == [133]
      expect rest_at(5_200ms) == [130]
      expect rest_at(4_200ms) == [100, 105]
      expect rest_at(3_960ms) == [99]
      expect rest_at(6s) == [150]
      expect rest_at(5s) == [125]
    })
  }
}

test "pictures keep coming when reads are slower than the moves" {
  sim.set_max_delay(0ms)
  with Player = open(film(), Options { read_time: 40ms, video_decode_time: 5ms }) {
    run(record, () => {
      for step in 0..179 {
        expect drag(200ms + step * 610ms) == 1
        _ = tasks.sleep(16ms)
      }

      expect shown_in(1).size >= 40
      expect rest_at(200ms + 179 * 610ms).last() == 2734
    })
  }

  numbers = Screen.all().map(seen => seen.frame.number)
  expect numbers.is_sorted() and Set.of(numbers).size == numbers.size
}

test "a nudge forward takes one decode, and a stand-in doesn't wait for an exact picture" {
  sim.set_max_delay(0ms)
  with Player = open(film(key_interval: 250), Options { read_time: 5ms, video_decode_time: 5ms }) {
    run(record, () => {
      expect rest_at(9_600ms) == [0, 240]
      nudged = Clock.monotonic()
      expect rest_at(9_640ms) == [241] and Clock.monotonic() - nudged == 5ms

      _ = drag(9s)
      _ = tasks.sleep(100ms)
      moved = Clock.monotonic()
      expect rest_at(60_500ms) == [1500, 1512] and Screen.all()[3].at - moved == 10ms
    })
  }

  expect shown_in(1) == ["video 0", "video 240", "video 241", "video 1500", "video 1512"]
}

test "a drag that's refused, or a release with no drag, doesn't disturb playback" {
  sim.set_max_delay(0ms)
  with Player = open(film()) {
    run(record, () => {
      _ = tasks.sleep(105ms)
      expect drag(-1ms) fails :out_of_range
      expect drag(120_001ms) fails :out_of_range
      expect release() == 0 and status().phase is :playing
      _ = tasks.sleep(885ms)
    })
  }

  all = Screen.all()
  expect shown_in(0).size == 25 + 50
  expect all.all(seen => seen.at - all[0].at == seen.frame.start)
}

test "a drag to the very end only ends playback when it's released" {
  sim.set_max_delay(0ms)
  with Player = open(film()) {
    run(record, () => {
      (ended, released) = tasks.all(
        () => {
          wait_for_end()
          Clock.monotonic()
        },
        () => {
          _ = tasks.sleep(105ms)
          expect rest_at(120s) == [2950, 2999]
          _ = tasks.sleep(1s)
          expect release() == 2
          Clock.monotonic()
        },
      )

      expect ended == released and shown_in(2) == []
    })
  }
}

test "pause and resume leave a drag's pictures alone, and a seek ends it" {
  with Player = open(film()) {
    run(record, () => {
      _ = tasks.sleep(105ms)
      _ = rest_at(5_300ms)
      pause()
      expect rest_at(20s) == [500]

      resume()
      _ = tasks.sleep(1s)
      expect shown_in(1).size == 3

      _ = drag(50s)
      expect seek(30s) == 2
      seen = Screen.all().size
      _ = tasks.sleep(1s)
      expect Screen.all()[seen..].all(later => later.frame.segment == 2)
      expect shown_in(2)[..2] == ["video 750", "audio 1500"]
    })
  }
}

test "a viewer can drag and stop while the output is jammed and every queue is full" {
  sim.set_max_delay(0ms)
  with Player = open(film()) {
    run(jam, () => {
      _ = tasks.sleep(1s)
      expect status().blocked == [:reader, :splitter, :video_decoder, :audio_decoder]
      expect drag(5_300ms) == 1 and Screen.cancel_count() == 1

      // The simulator moves its clock on after 1,000 calls with no wait, so each is timed alone.
      for step in 1..=1000 {
        _ = tasks.sleep(1ms)
        before = Clock.monotonic()
        expect drag(step * 70ms) == 1 and Clock.monotonic() == before
      }

      _ = tasks.sleep(1s)
      expect shown_in(1) == ["video 100"] and Screen.cancel_count() == 1
      stop()
      expect Screen.cancel_count() == 2
    })

    expect status().position == 70s and status().buffers_out == 0
    expect drag(1s) fails :stopped
    expect release() fails :stopped
  }
}

test "a drag doesn't wait for sound" {
  sim.set_max_delay(0ms)
  with Player = open(film(), Options { audio_decode_time: 10s }) {
    run(record, () => {
      _ = tasks.sleep(each(1s, 25s))
      before = Clock.monotonic()
      expect rest_at(5_300ms) == [100, 132] and Clock.monotonic() == before
    })
  }
}

test "without pictures, a drag shows nothing and has arrived at once" {
  sim.set_max_delay(0ms)
  with Player = open(Media.new(sounds(120s)), Options { read_time: 5ms }) {
    run(record, () => {
      before = Clock.monotonic()
      expect rest_at(5_300ms) == [] and Clock.monotonic() == before
      expect release() == 2
      _ = tasks.sleep(1s)
      expect shown_in(1) == [] and shown_in(2)[0] == "audio 265"
    })
  }
}

test "a stop during a drag is neither an arrival nor the end" {
  sim.set_max_delay(0ms)
  time = each(5_300ms, 120s)
  with Player = open(film(), Options { read_time: 1m }) {
    run(record, () => {
      _ = drag(time)
      tasks.each_index(3, caller => match caller {
        0 => { expect wait_for_arrival() fails :stopped }
        1 => { expect wait_for_end() fails :stopped }
        else => {
          _ = tasks.sleep(1s)
          stop()
        }
      })
    })

    expect status().position == time and status().phase is :stopped
  }
}

test "a picture that's on screen hasn't arrived while another is under way" {
  sim.set_max_delay(0ms)
  with Player = open(film(), Options { video_decode_time: 5ms }) {
    run(record, () => {
      _ = rest_at(5_300ms)
      _ = drag(5_600ms)
      expect rest_at(5_300ms) == [140, 132]
    })
  }
}

test "a move back takes a picture that the decoder has yet to pass, and doesn't start again" {
  sim.set_max_delay(0ms)
  with Player = open(film(), Options { read_time: 5ms, video_decode_time: 5ms }) {
    run(record, () => {
      _ = rest_at(5_300ms)
      started = Clock.monotonic()
      _ = drag(5_200ms)
      _ = tasks.sleep(52ms)
      expect rest_at(4_800ms) == [120] and Clock.monotonic() - started == 5ms + 21 * 5ms
    })
  }
}

test "a stand-in doesn't wait for any slow work on the picture that it replaces" {
  sim.set_max_delay(0ms)
  options =
    each(Options { read_time: 1m }, Options { split_time: 1m }, Options { video_decode_time: 1m })

  // The first pair needs the decoder's very next packet.
  (exact, stand_in) = each((149, 150), (147, 2000))
  with Player = open(film(), options) {
    run(record, () => {
      _ = rest_at(148 * 40ms)
      _ = drag(exact * 40ms)
      _ = tasks.sleep(10s)
      moved = Clock.monotonic()
      expect rest_at(stand_in * 40ms).last() == stand_in and Clock.monotonic() - moved <= 1m
    })
  }
}

test "the picture after one that the output held doesn't wait for reads that are of no use" {
  sim.set_max_delay(0ms)
  with Player = open(film(), Options { read_time: 1m }) {
    _ = drag(4s)
    _ = drag(80s)
    started = Clock.monotonic()
    run((frame, bytes) => {
      _ = tasks.sleep(10s)
      record(frame, bytes)
    }, wait_for_arrival)

    expect shown_in(1) == ["video 100", "video 2000"]
    expect Clock.monotonic() - started == 2 * (1m + 10s)
  }
}

test "only a drag's beginning and end cancel the output's wait, and they take no time" {
  sim.set_max_delay(0ms)
  with Player = open(film()) {
    run(jam, () => {
      _ = tasks.sleep(1s)
      expect release() == 0 and Screen.cancel_count() == 0
      _ = drag(5_300ms)
      _ = tasks.sleep(1s)

      before = Clock.monotonic()
      pause()
      resume()
      pause()
      expect drag(70s) == 1 and Screen.cancel_count() == 1
      expect release() == 2 and Screen.cancel_count() == 2 and Clock.monotonic() == before
    })

    expect status().buffers_out == 0
  }
}

test "after a release, playback is paused or not as the last pause or resume left it" {
  (was_paused, becomes_paused) = (each(false, true), each<Bool?>(none, false, true))
  with Player = open(film()) {
    if was_paused { pause() }
    run(record, () => {
      _ = rest_at(5_300ms)
      if becomes_paused == true { pause() } else if becomes_paused == false { resume() }
      _ = tasks.sleep(1s)
      expect status().phase is :dragging and status().position == 5_300ms

      _ = release()
      wait_for_arrival()
      expect status().phase == if becomes_paused else was_paused { :paused } else { :playing }
    })
  }
}

test "a move from inside `present` returns at once" {
  with Player = open(film()) {
    _ = drag(5_300ms)
    run((frame, bytes) => {
      if frame.number == 100 { expect drag(20s) == 1 }
      record(frame, bytes)
    }, wait_for_arrival)
  }

  expect shown_in(1) == ["video 100", "video 500"]
}

test "a caller that waits through a release returns when that seek lands" {
  sim.set_max_delay(0ms)
  with Player = open(film(), Options { video_decode_time: 5ms }) {
    _ = drag(5_300ms)
    run(record, () => tasks.each_index(2, caller => if caller == 0 {
      wait_for_arrival()
      expect shown_in(1) == ["video 100"] and shown_in(2).first() == "video 132"
    } else {
      _ = tasks.sleep(22ms)
      _ = release()
    }))
  }
}

test "every caller that waits for a rest returns then, though one of them moves on" (
  mover: Caller,
) {
  sim.set_max_delay(0ms)
  with Player = open(film(), Options { video_frame_size: 8, video_decode_time: 1ms }) {
    _ = drag(4_080ms)
    times = simulate(only: [], () => run(record, () => tasks.map_index(3, caller => {
      wait_for_arrival()
      if caller == mover { _ = drag(4_400ms) }
      Clock.monotonic()
    })))

    expect times == [Screen.all()[1].at; 3]
  }
}

type Gesture = drag(Percent) | release | seek(Percent) | pause | resume
type Gestures = List<(Gap, Gesture)> where it.size <= 6

// A segment that has been acknowledged, and how many frames had been presented by then.
data Acknowledged { segment: Int, seen: Int }

fn perform(gestures: Gestures, duration: Duration) -> List<Acknowledged> {
  var acknowledged = List<Acknowledged>()
  for (gap, gesture) in gestures {
    _ = tasks.sleep(gap * 1ms)
    match gesture {
      :drag(percent) => _ = drag(duration * percent / 100)
      :pause => pause()
      :resume => resume()
      :release => acknowledged.push(Acknowledged { segment: release(), seen: Screen.all().size })
      :seek(percent) => {
        segment = seek(duration * percent / 100)
        acknowledged.push(Acknowledged { segment, seen: Screen.all().size })
      }
    }
  }

  acknowledged
}

test "two viewers drag at once, see nothing stale, and end on the wanted picture" (
  runs: Runs,
  a: Gestures,
  b: Gestures,
  last: Percent,
) {
  packets = model.packets_of(runs)
  duration = model.duration_of(packets)
  options = Options { ..small, read_time: 1ms, video_decode_time: 1ms }
  with Player = open(Media.new(packets), options) {
    (acknowledged, segment) = simulate(only: [], () => run(stubborn, () => {
      both = tasks.map([a, b], gestures => perform(gestures, duration))
      final = Acknowledged { segment: drag(duration * last / 100), seen: Screen.all().size }
      wait_for_arrival()
      (both.flatten() + [final], final.segment)
    }))

    all = Screen.all()
    for done in acknowledged {
      expect all[done.seen..].all(seen => seen.frame.segment >= done.segment)
    }

    frames = model.frames_from(packets, 0s)
    for seen in all { expect frames.has(seen.as_expected()) }

    dragged = seen_in(segment).map(seen => seen.frame)
    wanted =
      frames.last_where(frame => frame.track is :video and frame.start <= duration * last / 100)
    expect dragged.last()?.number == wanted?.number and dragged.all(frame => frame.track is :video)
    expect every at in 1..dragged.size { dragged[at] != dragged[at - 1] }
    expect status().buffers_out == 0
  }
}
