// The state that the threads share: the pipeline behind one lock, and the signals that wake them.
// The lock only covers bookkeeping. Stages copy, decode, present and wait outside it.

part of playback

// The pipeline that this module's functions act on. Provide it with `open`.
pub locked port Player = Hub

pub port type Hub {
  pipeline: Pipeline,
  signals: List<tasks.Notify>,  // by stage
  progress: tasks.Notify,       // for callers that are waiting for a milestone
  milestones: Milestones,
  is_blocked: [Bool; 5] = [false; 5],  // by stage
  jumps_signaled: Size,
  buffer_count: Int,
}
  claim @signals.size == Stage.all.size
  claim @buffer_count == @pipeline.all_buffers()
  claim every method {
    if (old self).is_up_to_date() { @is_up_to_date() }
  }
  // A stage is woken as it stops being blocked, the reader after a jump, and callers at a
  // milestone.
  claim every method except [next_job] {
    every slot, signal in @signals {
      if (old @is_blocked)[slot] and not @is_blocked[slot] { wake(signal) called }
    }
  }
  claim every method {
    if @jumps_signaled != old @jumps_signaled { wake(@signals[Int(Stage.reader)]) called }
  }
  // Every stage is woken when the packets are flushed, since its work may now be stale.
  claim every method {
    if @pipeline.feed.flushes() != (old @pipeline).feed.flushes() { Hub.signal_all called }
  }
  claim every method {
    if @milestones != old @milestones { wake(@progress) called }
  }

// Whether every stage that's marked as blocked has nothing to do, and callers see the pipeline's
// true state.
spec fn Hub.is_up_to_date(self) -> Bool {
  @milestones == @milestones.updated(@pipeline)
    and @jumps_signaled == @pipeline.feed.jumps
    and every slot, stage in Stage.all { not (@is_blocked[slot] and @pipeline.has_job_for(stage)) }
}

// What a caller can wait for. A landing or an end is remembered by the flush that it followed,
// since another command may come before the caller wakes.
internal data Milestones {
  has_acknowledged: Bool = true,
  is_stopped: Bool = false,
  flushes: Size = 0,
  last_arrived: Size? = none,
  last_ended: Size? = none,
}

fn Milestones.updated(self, pipeline: Pipeline) -> Milestones {
  claim result.has_acknowledged == pipeline.presenter.has_acknowledged()

  // Once a stop is acknowledged, no frame is on offer.
  claim if pipeline.is_stopped and result.has_acknowledged { pipeline.presenter.offered is none }

  // A drag never counts as reaching the end, and nor does a stop.
  claim if pipeline.is_stopped or pipeline.presenter.drag is not none {
    result.last_ended == @last_ended
  }

  // A waiting caller is only told of an end that has come, and that no clock can undo.
  claim if result.last_ended != @last_ended {
    every now: MonotonicTime { pipeline.presenter.has_ended_by(now) }
  }

  // A stop's own flush reaches nothing, though a drag may have left it at the very end.
  is_running = not pipeline.is_stopped
  flushes = pipeline.presenter.flushes()
  Milestones {
    has_acknowledged: pipeline.presenter.has_acknowledged(),
    is_stopped: pipeline.is_stopped,
    flushes,
    last_arrived: if is_running and pipeline.presenter.has_arrived() {
      flushes
    } else {
      @last_arrived
    },
    last_ended: if is_running and pipeline.presenter.end_state() is :noted {
      flushes
    } else {
      @last_ended
    },
  }
}

fn Hub.new(take media: Media, options: Options) -> Hub {
  claim result.is_up_to_date()

  state = Pipeline.new(Frozen.of(media), options)
  Hub {
    signals: Stage.all.map(_ => tasks.Notify.new()),
    progress: tasks.Notify.new(),
    milestones: Milestones {}.updated(state),
    jumps_signaled: state.feed.jumps,
    buffer_count: state.free_buffers(),
    pipeline: state,
  }
}

// What a stage needs in order to work without the lock.
internal data Setup { media: Frozen<Media>, options: Options, signal: tasks.Notify }

internal fn Hub.setup(self, stage: Stage) -> Setup {
  Setup { media: @pipeline.media, options: @pipeline.feed.options, signal: @signals[Int(stage)] }
}

internal unique type Job =
  | reading(Read)
  | splitting(Split)
  | decoding(Decode)
  | offering(Offer)
  | wait(Duration)  // Wait for this long, or until the stage's signal.
  | quit
  must finish

internal fn Hub.next_job(edit self, stage: Stage) -> Job uses Clock, tasks {
  claim never panics except [counter.one_more]
  claim (result is :quit) == old @pipeline.is_stopped

  // A stage that's sent to wait is marked as blocked, unless it's waiting for the clock.
  claim if result is :wait(_) {
    @is_blocked[Int(stage)] or (stage is :presenter and @pipeline.has_job_for(stage))
  }

  // The stage that's asking is already awake.
  claim every slot, signal in @signals {
    if slot != Int(stage) and (old @is_blocked)[slot] and not @is_blocked[slot] {
      wake(signal) called
    }
  }

  if @pipeline.is_stopped { return :quit }
  if stage is :presenter { @note_end() }
  @is_blocked[Int(stage)] = not @pipeline.has_job_for(stage)
  if @is_blocked[Int(stage)] { return :wait(forever) }

  job: Job = match stage {
    :reader => :reading(@pipeline.start_read() else panic("there's a block to read"))
    :splitter => :splitting(@pipeline.start_split() else panic("there's a packet to split"))
    :video_decoder | :audio_decoder => {
      track: Track = if stage is :video_decoder { :video } else { :audio }
      :decoding(@pipeline.start_decode(track) else panic("there's a packet to decode"))
    }
    :presenter => {
      now = Clock.monotonic()
      :offering(
        @pipeline.start_offer(now) else return :wait(
          @pipeline.presenter.time_until_due(now) else panic("a frame or the end is due")
        )
      )
    }
  }

  @wake_waiters()
  job
}

internal unique type Done =
  | was_read(Read)
  | was_split(Split)
  | was_decoded(Decode)
  | was_offered(Offer, Outcome)
  must finish

internal fn Hub.finish(edit self, take done: Done) uses Clock, tasks {
  claim never panics except [counter.one_more, lane.wrong_job]

  // Outside a drag, a track moves on by one frame when its current one was presented, and at no
  // other time. It only goes back for a release's picture that turns out not to be on screen.
  claim every track: Track {
    was_presented = old done is :was_offered(job, :presented)
      and job.frame.track == track
      and job.frame.segment == (old @pipeline).presenter.segment

    goes_back = track is :video
      and old done is :was_offered(_, outcome)
      and (old @pipeline).presenter.opening.is_overturned_by(outcome)

    old @pipeline.presenter.drag is not none
      or @pipeline.presenter.next_frame[Int(track)]
        == (old @pipeline).presenter.next_frame[Int(track)] + Int(was_presented) - Int(goes_back)
  }

  // A drag's picture is on screen once it was presented, and not before.
  claim if old @pipeline.presenter.drag is some(before) {
    was_presented = old done is :was_offered(job, :presented)
      and job.frame.segment == (old @pipeline).presenter.segment

    @pipeline.presenter.drag?.on_screen
      == if was_presented { before.under_way } else { before.on_screen }
  }

  flushes = @pipeline.feed.flushes()
  match take done {
    :was_read(job) => @pipeline.finish_read(job)
    :was_split(job) => @pipeline.finish_split(job)
    :was_decoded(job) => @pipeline.finish_decode(job)
    :was_offered(job, outcome) => @pipeline.finish_offer(job, outcome, Clock.monotonic())
  }

  @signal_change(flushes)
}

internal fn Hub.is_stale(self, stage: Stage, flushes: Size) -> Bool {
  @pipeline.is_stale(stage, flushes)
}

internal fn Hub.reached(self) -> Milestones {
  claim if @is_up_to_date() {
    result.has_acknowledged == @pipeline.presenter.has_acknowledged()
  }

  @milestones
}

internal fn Hub.progress_signal(self) -> tasks.Notify { @progress }

internal fn Hub.seek(edit self, time: Duration) -> Size fails PlayerError uses Clock, tasks {
  claim never panics except [counter.one_more]
  claim if succeeds { Hub.signal_all called }
  claim fails == (old @pipeline.is_stopped or time < 0s or time > @pipeline.media.duration())
  claim if succeeds {
    @pipeline.presenter.target == time and result == @pipeline.presenter.segment
  }

  @note_end()
  segment = @pipeline.seek(time)
  @signal_all()
  segment
}

// What a drag command did.
internal type Dragged = began(segment: Size) | moved(segment: Size)

internal fn Hub.drag(edit self, time: Duration) -> Dragged fails PlayerError uses Clock, tasks {
  claim never panics except [counter.one_more]
  claim fails == (old @pipeline.is_stopped or time < 0s or time > @pipeline.media.duration())
  claim if succeeds {
    current = @pipeline.presenter.segment
    @pipeline.presenter.drag is not none
      and @pipeline.presenter.target == time
      and if old @pipeline.presenter.drag is none {
        result == :began(current) and Hub.signal_all called
      } else {
        result == :moved(current)
      }
  }

  @note_end()
  begins = @pipeline.presenter.drag is none
  flushes = @pipeline.feed.flushes()
  segment = @pipeline.drag(time)
  @signal_change(flushes)
  if begins { :began(segment) } else { :moved(segment) }
}

internal fn Hub.release(edit self) -> Size fails PlayerError uses Clock, tasks {
  claim never panics except [counter.one_more]
  claim fails == old @pipeline.is_stopped
  claim if succeeds {
    result == @pipeline.presenter.segment and @pipeline.presenter.drag is none
  }

  claim if old @pipeline.presenter.drag is not none { Hub.signal_all called }
  claim Pipeline.release called and Pipeline.seek never called

  flushes = @pipeline.feed.flushes()
  segment = @pipeline.release(Clock.monotonic())
  @signal_change(flushes)
  segment
}

internal fn Hub.pause(edit self) fails PlayerError uses Clock, tasks {
  claim never panics
  claim if succeeds { Hub.signal_all called }
  claim if not @pipeline.is_stopped { succeeds and @pipeline.presenter.is_paused }

  @pipeline.pause(Clock.monotonic())
  @signal_all()
}

internal fn Hub.resume(edit self) fails PlayerError uses Clock, tasks {
  claim never panics
  claim if not @pipeline.is_stopped { succeeds and not @pipeline.presenter.is_paused }

  @pipeline.resume(Clock.monotonic())
  @wake_waiters()
}

internal fn Hub.stop(edit self) uses Clock, tasks {
  claim never panics except [counter.one_more]
  claim Hub.signal_all called
  claim @pipeline.is_stopped

  @note_end()
  @pipeline.stop(Clock.monotonic())
  @signal_all()
}

// Records an end that the clock has reached. A command that leaves the end behind does this first,
// or it could take it from a waiting caller by coming before the presenter wakes.
fn Hub.note_end(edit self) {
  if @pipeline.presenter.end_state() is not :counting_down { return }
  @pipeline.note_end(Clock.monotonic())
  @wake_waiters()
}

// The flush signal. It goes straight to every stage, whether that's blocked, working or waiting for
// a frame's time, and so never queues behind data.
fn Hub.signal_all(edit self) {
  claim @is_up_to_date()
  claim every signal in @signals { wake(signal) called }

  @is_blocked = [false; 5]
  for signal in @signals { wake(signal) }
  @wake_waiters()
}

// Sends the flush signal if the feed's count has moved on from `flushes`, as a drag can make it do.
// That alone cancels none of the output's waits, which only end for an acknowledgment.
fn Hub.signal_change(edit self, flushes: Size) {
  claim @is_up_to_date()

  if @pipeline.feed.flushes() != flushes { @signal_all() } else { @wake_waiters() }
}

// Wakes just those who can now go on. Every change ends with this, so that no wake can be missed.
fn Hub.wake_waiters(edit self) {
  claim @is_up_to_date()

  for slot, stage in Stage.all {
    if @is_blocked[slot] and @pipeline.has_job_for(stage) {
      @is_blocked[slot] = false
      wake(@signals[slot])
    }
  }

  // A jump makes the read that's under way useless.
  if @jumps_signaled != @pipeline.feed.jumps {
    @jumps_signaled = @pipeline.feed.jumps
    wake(@signals[Int(Stage.reader)])
  }

  milestones = @milestones.updated(@pipeline)
  if milestones != @milestones {
    @milestones = milestones
    wake(@progress)
  }
}

// Every wake goes through here, since a claim can't ask about calls of `wake_all` itself.
fn wake(signal: tasks.Notify) { signal.wake_all() }

pub type Phase = priming | playing | paused | ended | stopped | dragging

pub data Status {
  phase: Phase,
  position: Duration,
  segment: Size,
  blocked: List<Stage>,  // the stages that are waiting for input or for room
  buffers_out: Int,      // how many buffers aren't in their pools
  most_borrowed: Size,   // the most spare packet buffers that were in use at once
  jumps: Size,           // how often the reader had to leave the file's order, apart from restarts
}

internal fn Hub.status(self) -> Status uses Clock {
  claim never panics
  claim if result.phase is :ended {
    (not @pipeline.presenter.options.is_paced or result.position == @pipeline.media.duration())
      and every track: Track {
        @pipeline.presenter.next_frame[Int(track)] >= @pipeline.media.frame_count(track)
      }
  }

  claim result.buffers_out == @pipeline.queued_buffers() + @pipeline.held_buffers()

  now = Clock.monotonic()
  Status {
    phase: phase_of(@pipeline, now),
    position: @pipeline.presenter.position(now),
    segment: @pipeline.presenter.segment,
    blocked: Stage.all.filter(stage => @is_blocked[Int(stage)]),
    buffers_out: @buffer_count - @pipeline.free_buffers(),
    most_borrowed: @pipeline.feed.most_borrowed,
    jumps: @pipeline.feed.jumps,
  }
}

fn phase_of(pipeline: Pipeline, now: MonotonicTime) -> Phase {
  if pipeline.is_stopped { return :stopped }
  if pipeline.presenter.drag is not none { return :dragging }
  if pipeline.presenter.has_ended_by(now) { return :ended }
  if not pipeline.presenter.has_arrived() { return :priming }
  if pipeline.presenter.is_paused { :paused } else { :playing }
}
