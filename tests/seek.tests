// Seeking, as a caller sees it.

import playback { Clip, Media, Options, Packet, Player }
import playback { open, pause, resume, run, seek, status, wait_for_arrival, wait_for_end }
import sim
import tasks
import ./model { Runs }
import ./viewer { Broken, Gap, Percent, Recording, Screen }
import ./viewer { presented_in, record, seen_in, small, steady_track, stubborn }

with Screen = Recording {}

test "after a seek, frames keep their spacing, however long playback had run" {
  sim.set_max_delay(0ms)
  played = each(0ms, 5ms, 45ms, 500ms)
  with Player = open(Clip { length: 6s }.media(), small) {
    run(record, () => {
      _ = tasks.sleep(played)
      _ = seek(5s)
      wait_for_end()
    })
  }

  resumed = seen_in(1)
  expect resumed.size == 25 + 50
  for seen in resumed { expect seen.at - resumed[0].at == seen.frame.start - 5s }
}

test "rapid seeks collapse into the newest, which only decodes from its own key frame" {
  sim.set_max_delay(0ms)
  options = Options { video_frame_size: 8, read_time: 5ms, video_decode_time: 2ms }
  with Player = open(Clip { length: 60s }.media(), options) {
    run(record, () => {
      for second in 1..=50 {
        _ = tasks.sleep(1ms)
        expect seek(second * 1s + 130ms) == second
      }

      before = Clock.monotonic()
      wait_for_arrival()

      // That's one read, and then three pictures to pass over and two to prime with.
      expect Clock.monotonic() - before == 5ms + 5 * 2ms
    })
  }

  expect Screen.all().all(seen => seen.frame.segment == 50)
  expect Screen.all()[0].frame.start == 50_120ms and Screen.all()[0].content == 50_120_000
}

test "a flush wakes a stage in the middle of slow work" {
  sim.set_max_delay(0ms)
  options = each(
    Options { ..small, read_time: 1m },
    Options { ..small, split_time: 1m },
    Options { ..small, video_decode_time: 1m },
    Options { ..small, audio_decode_time: 1m },
  )

  // How long a seek takes to land, if it comes when the pipeline has been working for `head_start`.
  landings = [0s, 10s].map(head_start => with Player = open(Clip { length: 10s }.media(), options) {
    started = Clock.monotonic()
    landing = run(record, () => {
      _ = tasks.sleep(head_start)
      _ = seek(4s)
      wait_for_arrival()
      Clock.monotonic() - started - head_start
    })

    expect Clock.monotonic() - started == head_start + landing and status().buffers_out == 0
    landing
  })

  expect landings[0] == landings[1] and landings[0] >= 1m
}

test "a seek hasn't landed until its sound is primed, even where there's no picture" {
  sim.set_max_delay(0ms)
  with Player = open(Media.new(steady_track(:audio, 3s, frame: 1s)), Options {
    ..small,
    audio_decode_time: 1m,
  }) {
    started = Clock.monotonic()
    run(record, wait_for_arrival)
    expect Clock.monotonic() - started == small.prime_frames * 1m
  }
}

test "a paused seek lands even where there's no picture to show" {
  picture = Packet { track: :video, duration: 1s, is_key: true, content: 0 }
  with Player =
      open(Media.new([picture, Packet { ..picture, track: :audio, duration: 3s }]), small) {
    pause()
    _ = seek(2s)
    run(record, () => {
      wait_for_arrival()
      expect status().phase is :paused and Screen.all().is_empty()
    })
  }
}

test "an output that fails because a seek interrupted it doesn't end playback" {
  with Player = open(Clip { length: 1s }.media(), small) {
    run(
      (frame, bytes) => if tasks.sleep(10ms) is :woke {
        record(frame, bytes)
      } else {
        fail Broken {}
      },
      () => {
        _ = tasks.sleep(5ms)
        _ = seek(990ms)
        wait_for_end()
      },
    )
  }

  expect presented_in(1).size == 2
}

test "a seek from inside `present` takes effect, and doesn't wait for itself" {
  with Player = open(Clip { length: 2s }.media(), small) {
    run((frame, bytes) => {
      if frame.segment == 0 { expect seek(1_990ms) fails :canceled }
      record(frame, bytes)
    }, wait_for_end)
  }

  expect presented_in(0).size == 1 and presented_in(1).size == 2
}

data Scrub { gap: Gap, to: Percent, pauses: Bool }
type Scrubs = List<Scrub> where it.size <= 4

// A seek that has returned, and how many frames had been presented by then.
data Acknowledged { segment: Int, target: Duration, seen: Int }

fn scrub(scrubs: Scrubs, duration: Duration) -> List<Acknowledged> {
  scrubs.map(step => {
    _ = tasks.sleep(step.gap * 1ms)
    if step.pauses { pause() }
    target = duration * step.to / 100
    acknowledged = Acknowledged { segment: seek(target), target, seen: Screen.all().size }
    resume()
    acknowledged
  })
}

test "two viewers scrub at once, and neither sees a stale frame" (
  runs: Runs,
  a: Scrubs,
  b: Scrubs,
) {
  packets = model.packets_of(runs)
  options = Options { ..small, read_time: 1ms, video_decode_time: 1ms }
  with Player = open(Media.new(packets), options) {
    seeks = simulate(only: [], () => run(stubborn, () => {
      both = tasks.map([a, b], scrubs => scrub(scrubs, model.duration_of(packets)))
      wait_for_end()
      both.flatten()
    }))

    for done in seeks + [Acknowledged { segment: 0, target: 0s, seen: 0 }] {
      expect Screen.all()[done.seen..].all(seen => seen.frame.segment >= done.segment)

      expected = model.frames_from(packets, done.target)
      presented = presented_in(done.segment)
      expect presented
        == if done.segment == seeks.size { expected } else { expected.first_items(presented.size) }
    }

    expect status().buffers_out == 0
  }
}
