// Reaching the end, as a caller sees it.

import playback { Clip, Media, Options, Packet, Player, Status }
import playback { drag, open, pause, release, resume, run, seek, status, stop }
import playback { wait_for_arrival, wait_for_end }
import sim
import tasks
import ./model { Runs }
import ./viewer { Percent, Recording, Screen }
import ./viewer { presented_in, record, rest_at, shown_in, slides, small, stubborn }

with Screen = Recording {}

// Waits for the end, and returns how long that took.
fn time_until_end() -> Duration {
  started = Clock.monotonic()
  wait_for_end()
  Clock.monotonic() - started
}

test "the last slide has its time before the end" {
  sim.set_max_delay(0ms)
  with Player = open(slides()) {
    started = Clock.monotonic()
    run(record, () => {
      _ = tasks.sleep(25s)
      expect (status().phase, status().position) == (:playing, 25s)
      expect time_until_end() == 5s
      expect (status().phase, status().position) == (:ended, 30s)
    })

    expect Screen.all().map(seen => seen.at - started) == [0s, 10s, 20s]
  }
}

test "a release that leaves nothing to play ends when the last slide does" {
  sim.set_max_delay(0ms)
  with Player = open(slides()) {
    run(record, () => {
      _ = rest_at(25s)
      _ = release()
      expect time_until_end() == 5s and shown_in(2) == []
    })
  }
}

test "a paused seek into the last slide doesn't end until it has been played" {
  sim.set_max_delay(0ms)
  with Player = open(slides()) {
    pause()
    _ = seek(21s)
    run(record, () => tasks.each_index(2, caller => if caller == 0 {
      expect time_until_end() == 1m + 9s
    } else {
      _ = tasks.sleep(1m)
      expect shown_in(1) == ["video 2"] and (status().phase, status().position) == (:paused, 21s)
      resume()
    }))
  }
}

test "a seek to the very end reaches it at once, even while paused" {
  sim.set_max_delay(0ms)
  with Player = open(slides()) {
    if each(true, false) { pause() }
    run(record, () => {
      _ = seek(30s)
      expect time_until_end() == 0s and status().phase is :ended
    })
  }
}

type Way = seek | rest_and_release | release_at_once

test "from anywhere in any file, the end comes when what's left has had its time" (
  runs: Runs,
  percent: Percent,
  way: Way,
  is_paused: Bool,
) {
  sim.set_max_delay(0ms)
  packets = model.packets_of(runs)
  duration = model.duration_of(packets)
  time = duration * percent / 100
  with Player = open(Media.new(packets), Options { video_frame_size: 8 }) {
    if is_paused { pause() }
    _ = if way is :seek { seek(time) } else { drag(time) }
    simulate(only: [], () => run(record, () => {
      if way is :rest_and_release { wait_for_arrival() }
      _ = release()
      if is_paused {
        _ = tasks.sleep(1m)
        expect status().phase == if time == duration { :ended } else { :paused }
        resume()
      }

      // Timers round up to whole milliseconds.
      expect time_until_end() == (duration - time).micros().ceil_div(1000) * 1ms
    }))
  }
}

test "without pacing, the end comes with the last frame" {
  sim.set_max_delay(0ms)
  with Player = open(slides(), Options { is_paced: false }) {
    expect run(record, time_until_end) == 0s and shown_in(0).size == 3
  }
}

type Command = seek | drag | pause | stop

test "a command at the very moment of the end doesn't take it from a caller that's waiting" (
  command: Command,
) {
  sim.set_max_delay(0ms)
  with Player = open(slides()) {
    simulate(only: [], () => run(record, () => tasks.each_index(2, caller => if caller == 0 {
      expect time_until_end() == 30s
    } else {
      _ = tasks.sleep(30s)
      expect status().phase is :ended
      match command {
        :seek => _ = seek(0s)
        :drag => _ = drag(0s)
        :pause => pause()
        :stop => stop()
      }
    })))
  }
}

test "a last slide that the output presents after a release still has its time" {
  sim.set_max_delay(0ms)
  with Player = open(slides()) {
    _ = drag(25s)
    run(stubborn, () => {
      _ = tasks.sleep(1ms)
      _ = release()
      wait_for_end()
      expect shown_in(1) == ["video 2"] and Clock.monotonic() - Screen.all()[0].at == 5s
    })
  }
}

test "a still picture that lasts forever plays until it's stopped" {
  with Player =
      open(Media.new([Packet { track: :video, duration: forever, is_key: true, content: 0 }])) {
    run(record, () => {
      _ = tasks.sleep(24h)
      expect status().phase is :playing
    })
  }
}

test "a seek back from the end into the last slide plays it out, around a pause" {
  sim.set_max_delay(0ms)
  with Player = open(slides()) {
    run(record, () => {
      wait_for_end()
      _ = seek(25s)
      _ = tasks.sleep(2s)
      expect (status().phase, status().position) == (:playing, 27s)

      pause()
      _ = tasks.sleep(1m)
      expect (status().phase, status().position) == (:paused, 27s)

      resume()
      expect time_until_end() == 3s and shown_in(1) == ["video 2"]
    })
  }
}

test "the position goes on after a pause in the last frame" {
  sim.set_max_delay(0ms)
  with Player = open(slides(2), small) {
    run(record, () => {
      _ = tasks.sleep(12s)
      pause()
      resume()
      _ = tasks.sleep(3s)
      expect status().position == 15s
    })
  }
}

test "the status stays at the end, even if the viewer pauses there" {
  with Player = open(Clip { length: 1s }.media(), small) {
    run(record, () => {
      _ = seek(900ms)
      wait_for_end()
      _ = tasks.sleep(1m)
      if each(false, true) { pause() }
      expect status() is Status { phase: :ended, segment: 1, .. } and status().position == 1s
    })
  }
}

test "every caller that waits for the end is woken" {
  with Player = open(Clip { length: 100ms }.media(), small) {
    simulate(only: [], () => run(record, () => tasks.each_index(3, _ => wait_for_end())))
    expect Screen.all().size == 3 + 5
  }
}

test "a caller that's waiting for the end gets there, even if another moves on at once" {
  sim.set_max_delay(0ms)
  (mover, loops) = (each(0, 1), each(false, true))
  with Player = open(Clip { length: 100ms }.media(), small) {
    run(record, () => tasks.each_index(2, caller => {
      wait_for_end()
      if caller != mover {
        expect status().segment <= 1 and presented_in(1).size < presented_in(0).size
      } else if loops {
        _ = seek(0s)
      } else {
        stop()
      }
    }))
  }
}
