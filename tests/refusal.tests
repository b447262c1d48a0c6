// An output that isn't ready, as a caller sees it.

import playback { Clip, Frame, Media, Options, Outcome, Player }
import playback { drag, open, pause, run, seek, stop, wait_for_arrival, wait_for_end }
import sim
import tasks
import ./model { Runs }
import ./viewer { Percent, Recording, Screen, film, record, shown_in }

// Every frame that the output was offered.
data Offered { frame: Frame, outcome: Outcome, at: MonotonicTime }
data Offers { offers: List<Offered> = [] }

fn Offers.add(edit self, offered: Offered) { @offers.push(offered) }

fn Offers.all(self) -> List<Offered> { @offers }

locked port Device = Offers { add, all }

with Screen = Recording {}, Device = Offers {}

// Presents a frame, or else refuses it at once.
fn answer(is_ready: Bool, frame: Frame, bytes: [u8]) -> Outcome {
  outcome = if is_ready { record(frame, bytes) } else { Outcome.interrupted }
  Device.add(Offered { frame, outcome, at: Clock.monotonic() })
  outcome
}

test "an output that's busy for 100 ms is asked once a millisecond, and then gets every frame" {
  sim.set_max_delay(0ms)
  with Player = open(Clip { length: 2s }.media()) {
    ready = Clock.monotonic() + 100ms
    run((frame, bytes) => answer(Clock.monotonic() >= ready, frame, bytes), wait_for_end)
  }

  refused = Device.all().filter(offered => offered.outcome is :interrupted)
  expect refused.size <= 101
  expect refused.all(offered => offered.frame is Frame { track: :video, number: 0, .. })
  expect shown_in(0) == List.filled_by(150, at => if at % 3 == 0 {
    "video {at / 3}"
  } else {
    "audio {at - at / 3 - 1}"
  })
}

test "commands return at once though the output never stops refusing" {
  sim.set_max_delay(0ms)
  with Player = open(Clip { length: 2s }.media()) {
    stopped = run(
      (frame, bytes) => answer(false, frame, bytes),
      () => {
        for command in 0..3 {
          _ = tasks.sleep(10ms)
          before = Clock.monotonic()
          match command {
            0 => _ = seek(1s)
            1 => pause()
            else => stop()
          }

          expect Clock.monotonic() == before
        }

        Clock.monotonic()
      },
    )

    expect Clock.monotonic() == stopped
  }
}

type Activity = playing | playing_unpaced | seeking_while_paused | dragging

test "whatever the viewer is doing, a refused frame comes again after just 1 ms" (
  runs: Runs,
  activity: Activity,
  percent: Percent,
  answers: List<Bool>,
) {
  sim.set_max_delay(0ms)
  packets = model.packets_of(runs)
  time = model.duration_of(packets) * percent / 100
  options = Options { video_frame_size: 8, is_paced: activity is not :playing_unpaced }
  with Player = open(Media.new(packets), options) {
    if activity is :seeking_while_paused { pause() }
    _ = if activity is :dragging { drag(time) } else { seek(time) }
    simulate(
      only: [],
      () => run(
        (frame, bytes) => answer(answers.get(Device.all().size) != false, frame, bytes),
        () => if activity is :playing | :playing_unpaced {
          wait_for_end()
        } else {
          wait_for_arrival()
        },
      ),
    )
  }

  offers = Device.all()
  for at, offered in offers {
    if offered.outcome is :interrupted and offers.get(at + 1) is some(next) {
      expect next.frame == offered.frame and next.at - offered.at == 1ms
    }
  }
}

test "a move doesn't replace a stand-in that the output is refusing" {
  sim.set_max_delay(0ms)
  with Player = open(film()) {
    _ = drag(5_300ms)
    started = Clock.monotonic()
    run(
      (frame, bytes) => answer(Clock.monotonic() - started >= 10ms, frame, bytes),
      () => {
        _ = tasks.sleep(5ms)
        expect drag(20s) == 1
        wait_for_arrival()
        expect Clock.monotonic() - started == 10ms and shown_in(1) == ["video 100", "video 500"]
      },
    )
  }
}
