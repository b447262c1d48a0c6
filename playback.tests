import sim
import /tests/model { Expected, Runs }

// Keeps what was presented, and when.
data Seen { frame: Frame, content: u64, at: MonotonicTime }
type Recording { seen: List<Seen> = [] }

fn Recording.add(edit self, take seen: Seen) { @seen.push(seen) }

fn Recording.all(self) -> List<Seen> { @seen }

locked port Screen = Recording { add, all }

with Screen = Recording {}

fn record(frame: Frame, bytes: [u8]) -> Outcome {
  Screen.add(Seen { frame, content: bytes.load_le64(0), at: Clock.monotonic() })
  :presented
}

// Returns what was presented in a segment, in the model's terms.
fn presented_in(segment: Int) -> List<Expected> {
  Screen.all().filter(seen => seen.frame.segment == segment).map(seen => {
    Frame { track, number, start, end, .. } = seen.frame
    Expected { track, number, start, end, content: seen.content }
  })
}

const small = Options {
  blocks: 2,
  packets_per_block: 4,
  packets: 4,
  spare_packets: 8,
  frames: 2,
  video_frame_size: 8,
  audio_frame_size: 8,
}

test "any file plays to its end, whatever order the threads run in" (runs: Runs) {
  packets = model.packets_of(runs)
  with Player = open(Media.new(packets), small) {
    simulate(only: [], () => run(record, wait_for_end))
    expect presented_in(0) == model.frames_from(packets, 0s)
    expect status().buffers_out == 0
  }
}

test "frames are presented at their times, however the file is interleaved" {
  sim.set_max_delay(0ms)
  media = Clip { length: 20s, audio_lag: each(0s, 3s, -3s, 1h, -1h) }.media()
  options = Options { video_frame_size: 8, read_time: 10ms, video_decode_time: 5ms }
  with Player = open(media, options) { run(record, wait_for_end) }

  all = Screen.all()
  expect all.size == 500 + 1000
  expect all.all(seen => seen.at - all[0].at == seen.frame.start)
}

data Broken {}

test "a failure in either function stops the pipeline, and is passed on" {
  with Player = open(Clip { length: 10s }.media(), small) {
    if each(true, false) {
      expect simulate(only: [], () => run((_, _) => fail Broken {}, wait_for_end)) fails Broken {}
    } else {
      expect run(record, () => if tasks.sleep(1s) is :woke { fail Broken {} }) fails Broken {}
    }

    expect status().phase is :stopped and status().buffers_out == 0
  }
}

test "a deadline at any time stops the pipeline" {
  with Player = open(Clip { length: 10s }.media(), Options { ..small, read_time: 3ms }) {
    simulate(only: [], () => {
      expect tasks.limit_waits(1ms * Sim.below(100), () => run(record, wait_for_end)) fails _
    })

    expect status().phase is :stopped and status().buffers_out == 0
  }
}
