import sim
import /tests/model { Runs }
import /tests/viewer { Caller, Gap, Percent, Recording, Screen }
import /tests/viewer { presented_in, record, seen_in, small, steady_track, stubborn }

with Screen = Recording {}

test "any file plays to its end, whatever order the threads run in" (runs: Runs) {
  packets = model.packets_of(runs)
  with Player = open(Media.new(packets), small) {
    simulate(only: [], () => run(record, wait_for_end))
    expect presented_in(0) == model.frames_from(packets, 0s)
    expect status().buffers_out == 0
  }
}

data Broken {}

test "a failure in either function stops the pipeline, and is passed on" {
  with Player = open(Clip { length: 10s }.media(), small) {
    if each(true, false) {
      expect simulate(only: [], () => run((_, _) => fail Broken {}, wait_for_end)) fails Broken {}
    } else {
      expect run(record, () => if tasks.sleep(1s) is :woke { fail Broken {} }) fails Broken {}
    }

    expect status().phase is :stopped and status().buffers_out == 0
  }
}

test "a deadline at any time stops the pipeline" {
  with Player = open(Clip { length: 10s }.media(), Options { ..small, read_time: 3ms }) {
    simulate(only: [], () => {
      expect tasks.limit_waits(1ms * Sim.below(100), () => run(record, wait_for_end)) fails _
    })

    expect status().phase is :stopped and status().buffers_out == 0
  }
}

// An output that takes `limit` frames, and then blocks until it's interrupted.
fn jam_after(limit: Int, frame: Frame, bytes: [u8]) -> Outcome {
  if Screen.all().size >= limit and frame.segment == 0 and tasks.sleep(1h) is not :woke {
    return :interrupted
  }

  record(frame, bytes)
}

type Command = seek | pause | stop

fn give(command: Command) {
  match command {
    :seek => _ = seek(5s)
    :pause => pause()
    :stop => stop()
  }
}

test "commands take no time while the output is jammed and every queue is full" {
  sim.set_max_delay(0ms)
  command = each(Command.all)
  with Player = open(Clip { length: 10s }.media(), small) {
    run(
      (frame, bytes) => jam_after(3, frame, bytes),
      () => {
        _ = tasks.sleep(1s)
        expect status().blocked == [:reader, :splitter, :video_decoder, :audio_decoder]

        before = Clock.monotonic()
        give(command)
        if command is :seek { wait_for_arrival() }
        expect Clock.monotonic() == before
      },
    )

    expect presented_in(0).size == 3 and status().buffers_out == 0
  }
}

test "a flush wakes a stage in the middle of slow work" {
  sim.set_max_delay(0ms)
  options = each(
    Options { ..small, read_time: 1m },
    Options { ..small, split_time: 1m },
    Options { ..small, video_decode_time: 1m },
    Options { ..small, audio_decode_time: 1m },
  )

  // How long a seek takes to land, if it comes when the pipeline has been working for `head_start`.
  landings = [0s, 10s].map(head_start => with Player = open(Clip { length: 10s }.media(), options) {
    started = Clock.monotonic()
    landing = run(record, () => {
      _ = tasks.sleep(head_start)
      _ = seek(4s)
      wait_for_arrival()
      Clock.monotonic() - started - head_start
    })

    expect Clock.monotonic() - started == head_start + landing and status().buffers_out == 0
    landing
  })

  expect landings[0] == landings[1] and landings[0] >= 1m
}

test "rapid seeks collapse into the newest, which only decodes from its own key frame" {
  sim.set_max_delay(0ms)
  options = Options { video_frame_size: 8, read_time: 5ms, video_decode_time: 2ms }
  with Player = open(Clip { length: 60s }.media(), options) {
    run(record, () => {
      for second in 1..=50 {
        _ = tasks.sleep(1ms)
        expect seek(second * 1s + 130ms) == second
      }

      before = Clock.monotonic()
      wait_for_arrival()

      // That's one read, and then three pictures to pass over and two to prime with.
      expect Clock.monotonic() - before == 5ms + 5 * 2ms
    })
  }

  expect Screen.all().all(seen => seen.frame.segment == 50)
  expect Screen.all()[0].frame.start == 50_120ms and Screen.all()[0].content == 50_120_000
}

test "a viewer can pause, scrub and resume" {
  sim.set_max_delay(0ms)
  with Player = open(Clip { length: 2s }.media(), small) {
    run(record, () => {
      _ = tasks.sleep(30ms)
      pause()
      _ = tasks.sleep(1m)
      expect Screen.all().size == 3 and status().position == 30ms and status().phase is :paused

      _ = seek(1_970ms)
      _ = tasks.sleep(1m)
      expect presented_in(1).map(frame => (frame.track, frame.start)) == [(:video, 1_960ms)]

      resume()
      wait_for_end()
      expect presented_in(1).size == 3 and status().phase is :ended

      _ = seek(0s)
      wait_for_arrival()
      expect status().phase is :playing
      expect seek(3s) fails :out_of_range

      stop()
      expect wait_for_end() fails :stopped
    })
  }
}

test "an output that fails because a seek interrupted it doesn't end playback" {
  with Player = open(Clip { length: 1s }.media(), small) {
    run(
      (frame, bytes) => if tasks.sleep(10ms) is :woke {
        record(frame, bytes)
      } else {
        fail Broken {}
      },
      () => {
        _ = tasks.sleep(5ms)
        _ = seek(990ms)
        wait_for_end()
      },
    )
  }

  expect presented_in(1).size == 2
}

data Scrub { gap: Gap, to: Percent, pauses: Bool }
type Scrubs = List<Scrub> where it.size <= 4

// A seek that has returned, and how many frames had been presented by then.
data Acknowledged { segment: Int, target: Duration, seen: Int }

fn scrub(scrubs: Scrubs, duration: Duration) -> List<Acknowledged> {
  scrubs.map(step => {
    _ = tasks.sleep(step.gap * 1ms)
    if step.pauses { pause() }
    target = duration * step.to / 100
    acknowledged = Acknowledged { segment: seek(target), target, seen: Screen.all().size }
    resume()
    acknowledged
  })
}

test "two viewers scrub at once, and neither sees a stale frame" (
  runs: Runs,
  a: Scrubs,
  b: Scrubs,
) {
  packets = model.packets_of(runs)
  options = Options { ..small, read_time: 1ms, video_decode_time: 1ms }
  with Player = open(Media.new(packets), options) {
    seeks = simulate(only: [], () => run(stubborn, () => {
      both = tasks.map([a, b], scrubs => scrub(scrubs, model.duration_of(packets)))
      wait_for_end()
      both.flatten()
    }))

    for done in seeks + [Acknowledged { segment: 0, target: 0s, seen: 0 }] {
      expect Screen.all()[done.seen..].all(seen => seen.frame.segment >= done.segment)

      expected = model.frames_from(packets, done.target)
      presented = presented_in(done.segment)
      expect presented
        == if done.segment == seeks.size { expected } else { expected.first_items(presented.size) }
    }

    expect status().buffers_out == 0
  }
}

test "nothing is presented after a pause or a stop has returned" (gap: Gap, stops: Bool) {
  with Player = open(Clip { length: 1s, audio_frame: 3ms }.media(), small) {
    simulate(only: [], () => run(stubborn, () => {
      wait_for_arrival()
      _ = tasks.sleep(gap * 1ms)
      if stops { stop() } else { pause() }
      count = Screen.all().size
      _ = tasks.sleep(1s)
      expect Screen.all().size == count
    }))

    expect status().buffers_out == 0
  }
}

test "commands given before `run` choose where and how it starts" {
  with Player = open(Clip { length: 2s }.media(), small) {
    pause()
    _ = seek(1s)
    expect status().phase is :priming and status().position == 1s
    run(record, wait_for_arrival)
  }

  expect Screen.all().map(seen => (seen.frame.track, seen.frame.start)) == [(:video, 1s)]
}

test "a seek from inside `present` takes effect, and doesn't wait for itself" {
  with Player = open(Clip { length: 2s }.media(), small) {
    run((frame, bytes) => {
      if frame.segment == 0 { expect seek(1_990ms) fails :canceled }
      record(frame, bytes)
    }, wait_for_end)
  }

  expect presented_in(0).size == 1 and presented_in(1).size == 2
}

test "a paused seek lands even where there's no picture to show" {
  picture = Packet { track: :video, duration: 1s, is_key: true, content: 0 }
  with Player =
      open(Media.new([picture, Packet { ..picture, track: :audio, duration: 3s }]), small) {
    pause()
    _ = seek(2s)
    run(record, () => {
      wait_for_arrival()
      expect status().phase is :paused and Screen.all().is_empty()
    })
  }
}

test "after a seek, frames keep their spacing, however long playback had run" {
  sim.set_max_delay(0ms)
  played = each(0ms, 5ms, 45ms, 500ms)
  with Player = open(Clip { length: 6s }.media(), small) {
    run(record, () => {
      _ = tasks.sleep(played)
      _ = seek(5s)
      wait_for_end()
    })
  }

  resumed = seen_in(1)
  expect resumed.size == 25 + 50
  for seen in resumed { expect seen.at - resumed[0].at == seen.frame.start - 5s }
}

test "a stop leaves the position where playback had got to" {
  sim.set_max_delay(0ms)
  with Player = open(Clip { length: 6s }.media(), small) {
    target = each(0s, 3s)
    _ = seek(target)
    run(record, () => {
      _ = tasks.sleep(505ms)
      stop()
      _ = tasks.sleep(1s)
    })

    expect status().position == target + 505ms
  }
}

type Reaction = gives_up | breaks | carries_on

// An output that takes 2 ms for each frame, and reacts in the given way if it's interrupted.
fn reacting(reaction: Reaction, frame: Frame, bytes: [u8]) -> Outcome {
  if tasks.sleep(2ms) is :woke { return record(frame, bytes) }
  match reaction {
    :gives_up => :interrupted
    :breaks => fail Broken {}
    :carries_on => record(frame, bytes)
  }
}

type Gaps = List<Gap> where it.size <= 4

test "two viewers' pauses neither lose nor repeat a frame" (
  runs: Runs,
  reaction: Reaction,
  a: Gaps,
  b: Gaps,
) {
  packets = model.packets_of(runs)
  with Player = open(Media.new(packets), small) {
    simulate(
      only: [],
      () => run(
        (frame, bytes) => reacting(reaction, frame, bytes),
        () => {
          tasks.each_index(
            2,
            viewer => for gap in [a, b][viewer] {
              _ = tasks.sleep(gap * 1ms)
              pause()
              resume()
            },
          )

          wait_for_end()
        },
      ),
    )

    expect presented_in(0) == model.frames_from(packets, 0s)
  }
}

test "the frame that a pause interrupts is presented once" {
  sim.set_max_delay(0ms)
  reaction = each(Reaction.all)
  with Player = open(Clip { length: 40ms }.media(), small) {
    run(
      (frame, bytes) => reacting(reaction, frame, bytes),
      () => {
        _ = tasks.sleep(3ms)
        pause()
        resume()
        wait_for_end()
      },
    )
  }

  expect presented_in(0).map(frame => (frame.track, frame.number))
    == [(:video, 0), (:audio, 0), (:audio, 1)]
}

test "a deadline stops playback without waiting for `control`" {
  sim.set_max_delay(0ms)
  with Player = open(Clip { length: 10s }.media(), small) {
    _ = tasks.limit_waits(50ms, () => run(record, () => {
      _ = tasks.uncanceled(2s, () => tasks.sleep(1s))
      expect status().phase is :stopped and status().buffers_out == 0
    }))
  }
}

test "the status counts the buffers that are out, and those that were borrowed" {
  sim.set_max_delay(0ms)
  with Player = open(Clip { length: 10s, audio_lag: 280ms }.media(), Options {
    ..small,
    video_decode_time: 1ms,
  }) {
    pause()
    run(record, () => {
      _ = tasks.sleep(1s)

      // Nine pictures come before the third sound, which is five more than their share. What's left
      // queued is two blocks, six and two packets, and two frames of each track.
      expect (status().buffers_out, status().most_borrowed, status().jumps) == (14, 5, 0)
    })
  }
}

test "a seek hasn't landed until its sound is primed, even where there's no picture" {
  sim.set_max_delay(0ms)
  with Player = open(Media.new(steady_track(:audio, 3s, frame: 1s)), Options {
    ..small,
    audio_decode_time: 1m,
  }) {
    started = Clock.monotonic()
    run(record, wait_for_arrival)
    expect Clock.monotonic() - started == small.prime_frames * 1m
  }
}

test "each track's frames have its own size, and without pacing the position follows them" {
  options = Options { ..small, video_frame_size: 24, audio_frame_size: each(0, 9), is_paced: false }
  with Player = open(Clip { length: 200ms }.media(), options) {
    run((frame, bytes) => {
      expect bytes.size == if frame.track is :video { 24 } else { options.audio_frame_size }
      expect status().position == frame.start
      :presented
    }, wait_for_end)
  }
}

test "a caller that waits for the end doesn't use up the wake of one that waits for a landing" {
  sim.set_max_delay(0ms)
  lands = each(0..3)
  with Player = open(Clip { length: 1s }.media(), Options { ..small, read_time: 1ms }) {
    run(record, () => tasks.each_index(3, caller => if caller == lands {
      wait_for_arrival()
      expect Clock.monotonic() == Screen.all()[0].at
    } else {
      wait_for_end()
    }))
  }
}

type Goal = arrival | ending

fn wait_for_goal(goal: Goal) {
  if goal is :arrival { wait_for_arrival() } else { wait_for_end() }
}

test "every waiter returns when its goal is reached, whatever commands come next" (
  goal: Goal,
  mover: Caller,
  commands: [Command; 2],
) {
  sim.set_max_delay(0ms)
  with Player = open(Clip { length: 6s }.media(), Options { ..small, read_time: 1ms }) {
    _ = seek(5_900ms)
    times = simulate(only: [], () => run(record, () => tasks.map_index(3, caller => {
      wait_for_goal(goal)
      returned = Clock.monotonic()
      for command in commands {
        if caller == mover and status().phase is not :stopped { give(command) }
      }

      returned
    })))

    shown = seen_in(1)
    reached = shown[0].at + if goal is :arrival { 0s } else { 100ms }
    expect times == [reached; 3]
  }
}

test "a wait isn't satisfied by an earlier segment's end, or by a stop" {
  sim.set_max_delay(0ms)
  goal = each(Goal.all)
  with Player = open(Clip { length: 100ms }.media(), Options { ..small, read_time: 1ms }) {
    run(record, () => {
      wait_for_end()
      _ = seek(0s)
      _ = tasks.all(() => stop(), () => { expect wait_for_goal(goal) fails :stopped })
    })
  }
}

test "a stop wakes every waiter on its own thread" {
  sim.set_max_delay(0ms)
  with Player = open(Clip { length: 1s }.media(), small) {
    tasks.each_index(4, caller => if caller == 0 {
      _ = tasks.sleep(1ms)
      stop()
    } else {
      expect wait_for_end() fails :stopped
    })
  }
}

test "a pause doesn't cancel the output's wait for the picture that a seek lands on" {
  sim.set_max_delay(0ms)
  with Player = open(Clip { length: 120s }.media()) {
    _ = seek(5_300ms)
    started = Clock.monotonic()
    run(
      (frame, bytes) => if tasks.sleep(2s) is :woke { record(frame, bytes) } else { :interrupted },
      () => {
        _ = tasks.sleep(50ms)
        pause()
        expect Clock.monotonic() - started == 50ms

        // A wait that was canceled would start again, and so end later.
        wait_for_arrival()
        _ = tasks.sleep(1m)
        expect presented_in(1).map(frame => (frame.track, frame.number)) == [(:video, 132)]
        expect Screen.all().map(seen => seen.at - started) == [2s]
        expect (status().phase, status().position) == (:paused, 5_300ms)
      },
    )
  }
}

test "a pause from inside `present` takes effect, though it fails" {
  sim.set_max_delay(0ms)
  with Player = open(Clip { length: 120s }.media()) {
    run(
      (frame, bytes) => {
        _ = record(frame, bytes)
        if frame.track is :video and frame.number == 3 { expect pause() fails :canceled }
        :presented
      },
      () => {
        _ = tasks.sleep(1s)
        expect (status().phase, status().position) == (:paused, 120ms)

        before = Screen.all().size
        resume()
        _ = tasks.sleep(1s)
        expect presented_in(0)[before - 1..before + 3].map(frame => (frame.track, frame.number))
          == [(:video, 3), (:audio, 6), (:audio, 7), (:video, 4)]
      },
    )
  }
}

test "an output that passes its own pause's failure on gets the same picture at every resume" {
  with Player = open(Clip { length: 120s }.media()) {
    run(
      (frame, bytes) => {
        _ = record(frame, bytes)
        if frame.track is :video and frame.number == 3 { pause() }
        :presented
      },
      () => for _ in 0..3 {
        resume()
        _ = tasks.sleep(1s)
      },
    )
  }

  expect presented_in(0).last_items(4).map(frame => (frame.track, frame.number))
    == [(:audio, 5), (:video, 3), (:video, 3), (:video, 3)]
}
