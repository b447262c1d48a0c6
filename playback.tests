// Running, stopping and waiting. Each other subject has its own file in tests/.

import sim
import /tests/model { Runs }
import /tests/viewer { Broken, Caller, Recording, Screen, presented_in, record, seen_in, small }

with Screen = Recording {}

// Running

test "any file plays to its end, whatever order the threads run in" (runs: Runs) {
  packets = model.packets_of(runs)
  with Player = open(Media.new(packets), small) {
    simulate(only: [], () => run(record, wait_for_end))
    expect presented_in(0) == model.frames_from(packets, 0s)
    expect status().buffers_out == 0
  }
}

test "each track's frames have its own size, and without pacing the position follows them" {
  options = Options { ..small, video_frame_size: 24, audio_frame_size: each(0, 9), is_paced: false }
  with Player = open(Clip { length: 200ms }.media(), options) {
    run((frame, bytes) => {
      expect bytes.size == if frame.track is :video { 24 } else { options.audio_frame_size }
      expect status().position == frame.start
      :presented
    }, wait_for_end)
  }
}

test "commands given before `run` choose where and how it starts" {
  with Player = open(Clip { length: 2s }.media(), small) {
    pause()
    _ = seek(1s)
    expect status().phase is :priming and status().position == 1s
    run(record, wait_for_arrival)
  }

  expect Screen.all().map(seen => (seen.frame.track, seen.frame.start)) == [(:video, 1s)]
}

test "the status counts the buffers that are out, and those that were borrowed" {
  sim.set_max_delay(0ms)
  with Player = open(Clip { length: 10s, audio_lag: 280ms }.media(), Options {
    ..small,
    video_decode_time: 1ms,
  }) {
    pause()
    run(record, () => {
      _ = tasks.sleep(1s)

      // Nine pictures come before the third sound, which is five more than their share. What's left
      // queued is two blocks, six and two packets, and two frames of each track.
      expect (status().buffers_out, status().most_borrowed, status().jumps) == (14, 5, 0)
    })
  }
}

// Stopping

test "a failure in either function stops the pipeline, and is passed on" {
  with Player = open(Clip { length: 10s }.media(), small) {
    if each(true, false) {
      expect simulate(only: [], () => run((_, _) => fail Broken {}, wait_for_end)) fails Broken {}
    } else {
      expect run(record, () => if tasks.sleep(1s) is :woke { fail Broken {} }) fails Broken {}
    }

    expect status().phase is :stopped and status().buffers_out == 0
  }
}

test "a deadline at any time stops the pipeline" {
  with Player = open(Clip { length: 10s }.media(), Options { ..small, read_time: 3ms }) {
    simulate(only: [], () => {
      expect tasks.limit_waits(1ms * Sim.below(100), () => run(record, wait_for_end)) fails _
    })

    expect status().phase is :stopped and status().buffers_out == 0
  }
}

test "a deadline stops playback without waiting for `control`" {
  sim.set_max_delay(0ms)
  with Player = open(Clip { length: 10s }.media(), small) {
    _ = tasks.limit_waits(50ms, () => run(record, () => {
      _ = tasks.uncanceled(2s, () => tasks.sleep(1s))
      expect status().phase is :stopped and status().buffers_out == 0
    }))
  }
}

test "a stop leaves the position where playback had got to" {
  sim.set_max_delay(0ms)
  with Player = open(Clip { length: 6s }.media(), small) {
    target = each(0s, 3s)
    _ = seek(target)
    run(record, () => {
      _ = tasks.sleep(505ms)
      stop()
      _ = tasks.sleep(1s)
    })

    expect status().position == target + 505ms
  }
}

// Commands while every stage is blocked

// An output that takes `limit` frames, and then blocks until it's interrupted.
fn jam_after(limit: Int, frame: Frame, bytes: [u8]) -> Outcome {
  if Screen.all().size >= limit and frame.segment == 0 and tasks.sleep(1h) is not :woke {
    return :interrupted
  }

  record(frame, bytes)
}

type Command = seek | pause | stop

fn give(command: Command) {
  match command {
    :seek => _ = seek(5s)
    :pause => pause()
    :stop => stop()
  }
}

test "commands take no time while the output is jammed and every queue is full" {
  sim.set_max_delay(0ms)
  command = each(Command.all)
  with Player = open(Clip { length: 10s }.media(), small) {
    run(
      (frame, bytes) => jam_after(3, frame, bytes),
      () => {
        _ = tasks.sleep(1s)
        expect status().blocked == [:reader, :splitter, :video_decoder, :audio_decoder]

        before = Clock.monotonic()
        give(command)
        if command is :seek { wait_for_arrival() }
        expect Clock.monotonic() == before
      },
    )

    expect presented_in(0).size == 3 and status().buffers_out == 0
  }
}

// Waiting

test "a caller that waits for the end doesn't use up the wake of one that waits for a landing" {
  sim.set_max_delay(0ms)
  lands = each(0..3)
  with Player = open(Clip { length: 1s }.media(), Options { ..small, read_time: 1ms }) {
    run(record, () => tasks.each_index(3, caller => if caller == lands {
      wait_for_arrival()
      expect Clock.monotonic() == Screen.all()[0].at
    } else {
      wait_for_end()
    }))
  }
}

type Goal = arrival | ending

fn wait_for_goal(goal: Goal) {
  if goal is :arrival { wait_for_arrival() } else { wait_for_end() }
}

test "every waiter returns when its goal is reached, whatever commands come next" (
  goal: Goal,
  mover: Caller,
  commands: [Command; 2],
) {
  sim.set_max_delay(0ms)
  with Player = open(Clip { length: 6s }.media(), Options { ..small, read_time: 1ms }) {
    _ = seek(5_900ms)
    times = simulate(only: [], () => run(record, () => tasks.map_index(3, caller => {
      wait_for_goal(goal)
      returned = Clock.monotonic()
      for command in commands {
        if caller == mover and status().phase is not :stopped { give(command) }
      }

      returned
    })))

    shown = seen_in(1)
    reached = shown[0].at + if goal is :arrival { 0s } else { 100ms }
    expect times == [reached; 3]
  }
}

test "a wait isn't satisfied by an earlier segment's end, or by a stop" {
  sim.set_max_delay(0ms)
  goal = each(Goal.all)
  with Player = open(Clip { length: 100ms }.media(), Options { ..small, read_time: 1ms }) {
    run(record, () => {
      wait_for_end()
      _ = seek(0s)
      _ = tasks.all(() => stop(), () => { expect wait_for_goal(goal) fails :stopped })
    })
  }
}

test "a stop wakes every waiter on its own thread" {
  sim.set_max_delay(0ms)
  with Player = open(Clip { length: 1s }.media(), small) {
    tasks.each_index(4, caller => if caller == 0 {
      _ = tasks.sleep(1ms)
      stop()
    } else {
      expect wait_for_end() fails :stopped
    })
  }
}
