// Pausing, as a caller sees it.

import playback { Clip, Frame, Media, Outcome, Player }
import playback { open, pause, resume, run, seek, status, stop, wait_for_arrival, wait_for_end }
import sim
import tasks
import ./model { Runs }
import ./viewer { Broken, Gap, Recording, Screen, presented_in, record, small, stubborn }

with Screen = Recording {}

test "a viewer can pause, scrub and resume" {
  sim.set_max_delay(0ms)
  with Player = open(Clip { length: 2s }.media(), small) {
    run(record, () => {
      _ = tasks.sleep(30ms)
      pause()
      _ = tasks.sleep(1m)
      expect Screen.all().size == 3 and status().position == 30ms and status().phase is :paused

      _ = seek(1_970ms)
      _ = tasks.sleep(1m)
      expect presented_in(1).map(frame => (frame.track, frame.start)) == [(:video, 1_960ms)]

      resume()
      wait_for_end()
      expect presented_in(1).size == 3 and status().phase is :ended

      _ = seek(0s)
      wait_for_arrival()
      expect status().phase is :playing
      expect seek(3s) fails :out_of_range

      stop()
      expect wait_for_end() fails :stopped
    })
  }
}

test "nothing is presented after a pause or a stop has returned" (gap: Gap, stops: Bool) {
  with Player = open(Clip { length: 1s, audio_frame: 3ms }.media(), small) {
    simulate(only: [], () => run(stubborn, () => {
      wait_for_arrival()
      _ = tasks.sleep(gap * 1ms)
      if stops { stop() } else { pause() }
      count = Screen.all().size
      _ = tasks.sleep(1s)
      expect Screen.all().size == count
    }))

    expect status().buffers_out == 0
  }
}

test "a pause doesn't cancel the output's wait for the picture that a seek lands on" {
  sim.set_max_delay(0ms)
  with Player = open(Clip { length: 120s }.media()) {
    _ = seek(5_300ms)
    started = Clock.monotonic()
    run(
      (frame, bytes) => if tasks.sleep(2s) is :woke { record(frame, bytes) } else { :interrupted },
      () => {
        _ = tasks.sleep(50ms)
        pause()
        expect Clock.monotonic() - started == 50ms

        // A wait that was canceled would start again, and so end later.
        wait_for_arrival()
        _ = tasks.sleep(1m)
        expect presented_in(1).map(frame => (frame.track, frame.number)) == [(:video, 132)]
        expect Screen.all().map(seen => seen.at - started) == [2s]
        expect (status().phase, status().position) == (:paused, 5_300ms)
      },
    )
  }
}

test "a pause from inside `present` takes effect, though it fails" {
  sim.set_max_delay(0ms)
  with Player = open(Clip { length: 120s }.media()) {
    run(
      (frame, bytes) => {
        _ = record(frame, bytes)
        if frame.track is :video and frame.number == 3 { expect pause() fails :canceled }
        :presented
      },
      () => {
        _ = tasks.sleep(1s)
        expect (status().phase, status().position) == (:paused, 120ms)

        before = Screen.all().size
        resume()
        _ = tasks.sleep(1s)
        expect presented_in(0)[before - 1..before + 3].map(frame => (frame.track, frame.number))
          == [(:video, 3), (:audio, 6), (:audio, 7), (:video, 4)]
      },
    )
  }
}

test "an output that passes its own pause's failure on gets the same picture at every resume" {
  with Player = open(Clip { length: 120s }.media()) {
    run(
      (frame, bytes) => {
        _ = record(frame, bytes)
        if frame.track is :video and frame.number == 3 { pause() }
        :presented
      },
      () => for _ in 0..3 {
        resume()
        _ = tasks.sleep(1s)
      },
    )
  }

  expect presented_in(0).last_items(4).map(frame => (frame.track, frame.number))
    == [(:audio, 5), (:video, 3), (:video, 3), (:video, 3)]
}

type Reaction = gives_up | breaks | carries_on

// An output that takes 2 ms for each frame, and reacts in the given way if it's interrupted.
fn reacting(reaction: Reaction, frame: Frame, bytes: [u8]) -> Outcome {
  if tasks.sleep(2ms) is :woke { return record(frame, bytes) }
  match reaction {
    :gives_up => :interrupted
    :breaks => fail Broken {}
    :carries_on => record(frame, bytes)
  }
}

test "the frame that a pause interrupts is presented once" {
  sim.set_max_delay(0ms)
  reaction = each(Reaction.all)
  with Player = open(Clip { length: 40ms }.media(), small) {
    run(
      (frame, bytes) => reacting(reaction, frame, bytes),
      () => {
        _ = tasks.sleep(3ms)
        pause()
        resume()
        wait_for_end()
      },
    )
  }

  expect presented_in(0).map(frame => (frame.track, frame.number))
    == [(:video, 0), (:audio, 0), (:audio, 1)]
}

type Gaps = List<Gap> where it.size <= 4

test "two viewers' pauses neither lose nor repeat a frame" (
  runs: Runs,
  reaction: Reaction,
  a: Gaps,
  b: Gaps,
) {
  packets = model.packets_of(runs)
  with Player = open(Media.new(packets), small) {
    simulate(
      only: [],
      () => run(
        (frame, bytes) => reacting(reaction, frame, bytes),
        () => {
          tasks.each_index(
            2,
            viewer => for gap in [a, b][viewer] {
              _ = tasks.sleep(gap * 1ms)
              pause()
              resume()
            },
          )

          wait_for_end()
        },
      ),
    )

    expect presented_in(0) == model.frames_from(packets, 0s)
  }
}
