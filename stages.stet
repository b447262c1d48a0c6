// The loop that each stage's thread runs.

part of playback

fn run_stages<E: Copy>(present: concurrent fn(Frame, [u8]) -> Outcome fails E) fails E {
  // Core 0 is the caller's thread. It gets no stage, so a busy caller doesn't hold one up.
  cores.each(1 + Stage.all.size, core => if core > 0 { run_stage(Stage.all[core - 1], present) })
}

// Does a stage's jobs until the pipeline stops. A cancel stops the whole pipeline.
fn run_stage<E>(stage: Stage, present: fn(Frame, [u8]) -> Outcome fails E) fails E {
  setup = Player.setup(stage)
  var decoder = Decoder.new()
  while tasks.may_wait() {
    match take Player.next_job(stage) {
      :reading(job) => read_block(setup, job)
      :splitting(job) => split_packet(setup, job)
      :decoding(job) => decode_packet(setup, stage, job, edit decoder)
      :offering(job) => offer_frame(setup, job, present)
      :wait(time) => _ = setup.signal.wait(time)
      :quit => return
    }
  }

  Player.stop()
}

fn read_block(setup: Setup, take job: Read) {
  simulate_work(setup, :reader, job.block.flushes, setup.options.read_time)
  job.perform(setup.media)
  Player.finish(:was_read(job))
}

fn split_packet(setup: Setup, take job: Split) {
  simulate_work(setup, :splitter, job.packet.flushes, setup.options.split_time)
  job.perform()
  Player.finish(:was_split(job))
}

fn decode_packet(setup: Setup, stage: Stage, take job: Decode, edit decoder: Decoder) {
  time = if job.is_repeat { 0s } else { decode_time(setup.options, job.track) }
  simulate_work(setup, stage, job.packet.flushes, time)

  // Even a packet that a flush has overtaken is decoded, since a release goes on from the next one.
  job.perform(edit decoder)
  Player.finish(:was_decoded(job))
}

// Blocks for `time`, as a disk or a codec would, unless a flush comes first.
fn simulate_work(setup: Setup, stage: Stage, flushes: Size, time: Duration) {
  if time > 0s {
    _ = setup.signal.wait_until(time, () => Player.is_stale(stage, flushes))
  }
}

// Calls `present`, and cancels its waits if a command forbids the frame meanwhile. That command is
// only acknowledged once the frame is handed back, so nothing can be presented after it.
fn offer_frame<E>(setup: Setup, take job: Offer, present: fn(Frame, [u8]) -> Outcome fails E)
    fails E {
  outcome = tasks.cancel_when(
    () => present(job.frame, job.buffer.bytes) catch e {
      // Many calls report a cancel by failing, and a seek mustn't end playback.
      if not tasks.is_canceled() { fail e }
      :interrupted
    },
    () => {
      _ = setup.signal.wait_until(() => not Player.reached().has_acknowledged)
    },
  ) catch e {
    Player.stop()
    Player.finish(:was_offered(job, :interrupted))
    fail e
  }

  Player.finish(:was_offered(job, outcome))
}
