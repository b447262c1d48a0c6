// Runs the stages by hand, in any order, with commands between any two steps.

import random
import sim
import tasks
import ./media { Packet }
import ./presenter { Frame }
import /tests/model { DragModel, Expected, ReleaseModel, Runs }

type Few = Int where 1 <= it <= 3
type Spare = Int where 0 <= it <= 6

data Sizes {
  blocks: Few,
  packets_per_block: Few,
  packets: Few,
  spare: Spare,
  frames: Few,
  prime: Few,
}

fn Sizes.options(self) -> Options {
  Options {
    blocks: @blocks,
    packets_per_block: @packets_per_block,
    packets: @packets,
    spare_packets: @spare,
    frames: @frames,
    prime_frames: min(@prime, @frames),
    video_frame_size: 8,
    audio_frame_size: 8,
    is_paced: false,
  }
}

fn Sizes.total(self) -> Int { @blocks + 2 * @packets + @spare + 2 * @frames }

const start_time = MonotonicTime.distant_past()

// The pipeline, the job that each stage is holding, and what the viewer expects.
unique type Rig {
  pipeline: Pipeline,
  reading: Read? = none,
  splitting: Split? = none,
  picture: Decode? = none,
  sound: Decode? = none,
  offering: Offer? = none,
  decoders: [Decoder; 2] = [Decoder.new(), Decoder.new()],
  packets: List<Packet>,
  prime_frames: Int,
  now: MonotonicTime = start_time,
  segment: Int = 0,
  target: Duration = 0s,
  is_paused: Bool = false,
  has_started: Bool = false,
  expected: List<Expected>,
  dragging: DragModel? = none,
  released: ReleaseModel? = none,  // if this segment is a release's
  last_given: Int? = none,         // the last picture that the decoder was given
} must finish

// Has a stage finish its job, or else start one. Returns false if it's blocked.
fn Rig.advance(edit self, stage: Stage, outcome: Outcome = :presented) -> Bool {
  if @finish(stage, outcome) { return true }
  has_job = @pipeline.has_job_for(stage)
  match stage {
    :reader => if take @pipeline.start_read() is some(job) { put(edit @reading, job) }
    :splitter => if take @pipeline.start_split() is some(job) { put(edit @splitting, job) }
    :video_decoder => if take @pipeline.start_decode(:video) is some(job) {
      if @dragging is some(dragging) { check_drag_decode(dragging, job.packet.number) }
      if @released is some(released) { expect job.packet.number >= released.earliest }
      @last_given = job.packet.number
      put(edit @picture, job)
    }
    :audio_decoder => if take @pipeline.start_decode(:audio) is some(job) {
      expect @dragging is none
      put(edit @sound, job)
    }
    :presenter => if take @pipeline.start_offer(@now) is some(job) {
      if @dragging is none { @check_offer(job) } else { @check_drag_offer(job) }
      put(edit @offering, job)
    }
  }

  // Threads sleep until `has_job_for` holds, so it has to agree.
  expect has_job == @is_holding(stage)
  expect not @pipeline.has_job_for(stage)  // It can't start a second one.
  has_job
}

fn put<T: Any>(edit hand: T?, take job: T) {
  if take replace(edit hand, job) is not none { panic("a stage has two jobs") }
}

fn Rig.is_holding(self, stage: Stage) -> Bool {
  match stage {
    :reader => @reading is not none
    :splitter => @splitting is not none
    :video_decoder => @picture is not none
    :audio_decoder => @sound is not none
    :presenter => @offering is not none
  }
}

fn Rig.finish(edit self, stage: Stage, outcome: Outcome) -> Bool {
  match stage {
    :reader => {
      var job = @reading.take() else return false
      job.perform(@pipeline.media)
      @pipeline.finish_read(job)
    }
    :splitter => {
      var job = @splitting.take() else return false
      job.perform()
      @pipeline.finish_split(job)
    }
    :video_decoder | :audio_decoder => {
      var job =
        (if stage is :video_decoder { @picture.take() } else { @sound.take() }) else return false
      job.perform(edit @decoders[Int(job.track)])
      @pipeline.finish_decode(job)
    }
    :presenter => {
      job = @offering.take() else return false
      if outcome is :presented and job.frame.segment == @segment {
        if edit @dragging is some(dragging) {
          dragging.show(job.frame.number)
        } else {
          _ = @expected.remove(0)
        }
      }

      if edit @released is some(released) and not released.is_settled {
        if outcome is :presented { released.drag.show(job.frame.number) }
        released.settle(edit @expected)
      }

      @pipeline.finish_offer(job, outcome, @now)
      @now += 1ms  // That lets a refused frame come again.
    }
  }

  true
}

fn Rig.check_offer(edit self, job: Offer) {
  next = @expected[0]
  expect job.frame.segment == @segment
  expect (job.frame.track, job.frame.number) == (next.track, next.number)
  expect (job.frame.start, job.frame.end) == (next.start, next.end)
  expect job.buffer.bytes.load_le64(0) == next.content
  if @is_paused {
    expect next.track is :video and next.start <= @target < next.end
  }

  if not @has_started {
    for track in Track.all {
      decoded = @pipeline.presenter.frames[Int(track)].queued() + Int(track == next.track)
      expect decoded >= min(@prime_frames, @expected.count(frame => frame.track == track))
    }
  }

  @has_started = true
}

// A drag only decodes what leads to a picture that may come, and going forward it repeats nothing.
fn check_drag_decode(dragging: DragModel, number: Int) {
  expect dragging.may_come.any(picture => dragging.key_of(picture) <= number <= picture)
  if dragging.has_only_advanced and dragging.on_screen is some(shown) { expect number > shown }
}

fn Rig.check_drag_offer(edit self, job: Offer) {
  edit dragging = @dragging else panic("there's a drag")
  Frame { track, number, start, end, segment } = job.frame
  expect segment == @segment and dragging.may_come.has(number)
  expect Expected { track, number, start, end, content: job.buffer.bytes.load_le64(0) }
    == dragging.pictures[number]

  dragging.may_come = [number]
}

fn Rig.seek(edit self, time: Duration) {
  @expect_seek(@pipeline.seek(time) catch e { panic("{e}") }, time)
}

fn Rig.begin_segment(edit self) {
  @segment += 1
  @dragging = none
  @released = none
}

// Returns whether the output holds a frame of this segment.
fn Rig.is_held(self) -> Bool { @offering is some(job) and job.frame.segment == @segment }

fn Rig.expect_seek(edit self, segment: Int, time: Duration) {
  @begin_segment()
  expect segment == @segment
  expect @pipeline.presenter.has_acknowledged() == (@offering is none)
  @target = time
  @has_started = false
  @expected = model.frames_from(@packets, time)
}

fn Rig.drag(edit self, time: Duration) {
  if @dragging is none {
    @begin_segment()
    @dragging = DragModel.new(@packets)
  }

  is_held = @is_held()
  if edit @dragging is some(dragging) { dragging.move(time, is_held) }
  @target = time
  expect (@pipeline.drag(time) catch e { panic("{e}") }) == @segment
  expect @pipeline.presenter.has_acknowledged() == (@offering is none or is_held)
}

fn Rig.release(edit self) {
  segment = @pipeline.release(@now) catch e { panic("{e}") }
  dragging = @dragging.take() else {
    expect segment == @segment
    return
  }

  is_held = @is_held()
  @expect_seek(segment, @target)
  var released = ReleaseModel.new(dragging, @target, @last_given)
  if not is_held { released.settle(edit @expected) }
  @released = released
}

// Checks what a viewer can ask about a drag.
fn Rig.check_drag_status(self) {
  dragging = @dragging else return
  presenter = @pipeline.presenter
  expect presenter.has_arrived() == dragging.may_come.is_empty()
    and presenter.end_state() is not :noted
  expect presenter.position(start_time + 1h) == @target and presenter.is_paused == @is_paused
}

// Runs the stages until they're all blocked.
fn Rig.settle(edit self) {
  loop {
    var has_moved = false
    for stage in Stage.all {
      if @advance(stage) { has_moved = true }
    }

    if not has_moved { break }
  }

  if @dragging is some(dragging) { expect dragging.on_screen == dragging.wanted }
}

fn Rig.set_paused(edit self, is_paused: Bool) {
  @is_paused = is_paused
  (if is_paused { @pipeline.pause(@now) } else { @pipeline.resume(@now) }) catch e { panic("{e}") }
}

// Stops the pipeline, has the stages hand back their jobs, and returns the number of free buffers.
fn Rig.stop(take self) -> Int {
  var rig = self
  rig.pipeline.stop(rig.now)
  for stage in Stage.all {
    _ = rig.finish(stage, :interrupted)
    expect not Stage.all.any(any_stage => rig.pipeline.has_job_for(any_stage))
  }

  Rig { pipeline, reading, splitting, picture, sound, offering, .. } = take rig
  match take (reading, splitting, picture, sound, offering) {
    (none, none, none, none, none) => pipeline.free_buffers()
    else => panic("a stage kept its job")
  }
}

type Step =
  | advance(Stage, Outcome)
  // Advance stages at random, but for one that's stuck.
  | shuffle(steps: u8, seed: u8, stuck: Stage?)
  | seek(thousandths: Thousandths)
  | set_paused(Bool)
  // Give a drag command for each move, and shuffle after it.
  | drag(moves: List<Move>, seed: u8)
  | release
  | settle

// A move goes anywhere, or else a few milliseconds from the last one.
data Move { to: Thousandths?, nudge: Nudge, steps: FewSteps }
type Nudge = Int where -12 <= it <= 12
type FewSteps = Int where 0 <= it <= 60

type Thousandths = Int where 0 <= it <= 1000

fn Rig.shuffle(edit self, count: Int, edit rng: random.Rng, stuck: Stage?) {
  for _ in 0..count {
    stage = Stage.all[rng.below(Stage.all.size)]
    if stuck != stage { _ = @advance(stage) }
    @check_drag_status()
  }
}

fn rig_after(runs: Runs, sizes: Sizes, steps: [Step]) -> Rig {
  packets = model.packets_of(runs)
  options = sizes.options()
  var rig = Rig {
    pipeline: Pipeline.new(Frozen.of(Media.new(packets) catch e { panic("{e}") }), options),
    expected: model.frames_from(packets, 0s),
    prime_frames: options.prime_frames,
    packets,
  }

  duration = model.duration_of(rig.packets)
  for step in steps {
    match step {
      :advance(stage, outcome) => _ = rig.advance(stage, outcome)
      :shuffle(count, seed, stuck) => {
        var rng = random.new(seed)
        rig.shuffle(count, edit rng, stuck)
      }
      :seek(thousandths) => rig.seek(duration * thousandths / 1000)
      :set_paused(is_paused) => rig.set_paused(is_paused)
      :drag(moves, seed) => {
        var rng = random.new(seed)
        for move in moves {
          nudged = min(max(rig.target + move.nudge * 1ms, 0s), duration)
          rig.drag(
            if move.to is some(thousandths) { duration * thousandths / 1000 } else { nudged }
          )
          rig.shuffle(move.steps, edit rng, none)
        }
      }
      :release => rig.release()
      :settle => rig.settle()
    }

    rig.check_drag_status()
  }

  rig
}

test "whatever came before, it plays to the end" (runs: Runs, sizes: Sizes, steps: List<Step>) {
  var rig = rig_after(runs, sizes, steps)
  rig.release()
  rig.set_paused(false)
  rig.settle()
  expect rig.expected.is_empty()
  expect rig.stop() == sizes.total()
}

test "whatever came before, a drag comes to rest on the wanted picture" (
  runs: Runs,
  sizes: Sizes,
  steps: List<Step>,
  moves: List<Move>,
  seed: u8,
) {
  expect rig_after(runs, sizes, steps + [:drag(moves, seed), :settle]).stop() == sizes.total()
}

test "wherever a drag has got to, its release plays to the end" (
  runs: Runs,
  sizes: Sizes,
  first: Thousandths,
  moves: List<Move>,
  seed: u8,
  outcome: Outcome,
) {
  // The viewer rests, wanders, and may come back to the same place before letting go.
  home = Move { to: first, nudge: 0, steps: 0 }
  wandering = Step.drag(if each(false, true) { moves + [home] } else { moves }, seed)
  var rig = rig_after(runs, sizes, [:drag([home], seed), :settle, wandering, :release])

  // The other stages may get a long way before the output answers.
  var rng = random.new(seed)
  rig.shuffle(each(0, 200), edit rng, :presenter)
  _ = rig.finish(:presenter, outcome)
  rig.settle()
  expect rig.expected.is_empty()
  expect rig.stop() == sizes.total()
}

test "a stop in any state returns every buffer" (runs: Runs, sizes: Sizes, steps: List<Step>) {
  expect rig_after(runs, sizes, steps).stop() == sizes.total()
}

test "a command that's refused changes nothing" {
  media = Media.new([Packet { track: :video, duration: 1s, is_key: true, content: 0 }])
  var pipeline = Pipeline.new(Frozen.of(media), Options {})
  expect pipeline.seek(each(-1us, 1s + 1us)) fails :out_of_range
  expect pipeline.drag(each(-1us, 1s + 1us)) fails :out_of_range
  expect pipeline.seek(1s) == 1

  pipeline.stop(start_time)
  expect pipeline.seek(0s) fails :stopped
  expect pipeline.drag(0s) fails :stopped
  expect pipeline.release(start_time) fails :stopped
  expect pipeline.pause(start_time) fails :stopped
  expect pipeline.resume(start_time) fails :stopped
  expect pipeline.presenter.position(start_time) == 1s
}

fn hand_back_to_another(media: Media) {
  var ours = Pipeline.new(Frozen.of(media), Options {})
  var theirs = Pipeline.new(Frozen.of(media), Options {})
  if take theirs.start_read() is some(job) { ours.finish_read(job) }
}

test "a job from another pipeline is refused" {
  sim.allow_panics(1)
  media = Media.new([Packet { track: :video, duration: 1s, is_key: true, content: 0 }])
  expect tasks.isolated(() => hand_back_to_another(media)) fails tasks.StopReport { .. }
}
