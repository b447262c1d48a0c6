// The whole pipeline as one value, with no threads, waits or clock of its own.
//
// A stage starts a job, performs it without touching this value, and then finishes it. A seek can
// come between any two of those steps. It flushes every lane at once instead of traveling down
// them, and whatever a stage was holding comes back with an old count of flushes.

import ./codec { Decoder }
import ./counter
import ./drag { Drag, Progress }
import ./feed { Feed, Read, Split }
import ./lane { Buffer }
import ./media { Media, Track, audio, video }
import ./options { Options }
import ./presenter { Offer, Outcome, Presenter }

pub type Stage = reader | splitter | video_decoder | audio_decoder | presenter

pub type PlayerError =
  | out_of_range  // The time is negative, or is after the end of the media.
  | stopped       // The pipeline has stopped, and won't start again.
  | canceled      // The caller's task was canceled while it waited. Its command still stands.

PlayerError is Shown {
  fn text(self) -> Text {
    match self {
      :out_of_range => "that time is outside the media"
      :stopped => "playback has stopped"
      :canceled => "the wait for the pipeline was canceled"
    }
  }
}

pub type Pipeline {
  pub readonly media: Frozen<Media>,
  pub readonly feed: Feed,
  pub readonly presenter: Presenter,
  pub readonly is_stopped: Bool = false,
}
  claim identical(@feed.media, @media) and identical(@presenter.media, @media)
  claim @feed.options == @presenter.options
  // Only a stop's target comes from the clock, which isn't known to run forward.
  claim @presenter.target <= @media.duration() and (@is_stopped or @presenter.target >= 0s)
  // A decoder only holds a frame together with a packet.
  claim every slot in 0..2 {
    @presenter.frames[slot].filling is none or @feed.packets[slot].emptying is not none
  }
  // A decoder's next packet is for the next frame that's wanted, or is on the way to the first one.
  claim every slot in 0..2 {
    packet = @feed.packets[slot].front
    wanted = @presenter.frames[slot].back
    @is_stopped or packet == wanted or (packet < wanted and wanted == @presenter.next_frame[slot])
  }
  claim if @presenter.drag is some(dragging) {
    not @is_stopped and is_decoding_for(@feed, dragging)
  }
  // The feed hurries the very frames that priming waits for, and those at the target.
  claim if not @is_stopped and @presenter.drag is none {
    every slot in 0..2 {
      first = @feed.first_frames[slot]
      (@presenter.is_primed or first == @presenter.next_frame[slot])
        and not (@media.timelines[slot].frames.get(first) is some(entry)
          and entry.end <= @presenter.target)
    }
  }
  claim @feed.is_steered() and @presenter.is_primed_in_time()
  // After a stop the queues stay empty, whatever the stages hand back.
  claim if @is_stopped {
    @feed.is_exhausted()
      and @is_drained()
      and @presenter.opening is :shows_picture
      and @presenter.end_state() is not :counting_down
  }
  claim every pub method { @is_stopped or not old @is_stopped }
  claim every pub method { @shares() == (old self).shares() }
  // Only a flush, or a decoder's taking a packet, changes which packets the decoders get next.
  claim every pub method except [seek, drag, release, stop, start_decode, finish_offer] {
    every slot in 0..2 { @feed.packets[slot].front == (old @feed).packets[slot].front }
  }
  // A move or a frame that's handed back only does so by a flush: to a self-contained picture for a
  // drag, or for a release that has to present its picture after all.
  claim every pub method except [seek, release, stop, start_decode] {
    if @feed.flushes() == (old @feed).flushes() {
      every slot in 0..2 { @feed.packets[slot].front == (old @feed).packets[slot].front }
    } else if @presenter.drag is none {
      (old @presenter).opening.awaits_answer() and @has_gone_on_from(old @presenter.target)
    } else {
      @presenter.drag is some(dragging)
        and (dragging.wanted is none
          or @media.timelines[video].frames.get(@feed.packets[video].front)?.is_key == true)
    }
  }
  claim every pub method except [start_decode] { @feed.last_picture == (old @feed).last_picture }
  // Whatever undoes a landing or an end is a flush, so a later one can't be mistaken for it.
  claim every pub method {
    before = old @presenter
    is_undone = (before.has_arrived() and not @presenter.has_arrived())
      or (before.end_state() is :noted and @presenter.end_state() is not :noted)

    @presenter.flushes() >= before.flushes() + Int(is_undone)
  }
  claim every pub method { @all_buffers() == (old self).all_buffers() }

// Whether the decoders only have the packets to come that a drag needs: no sound, and nothing
// before its picture's nearest self-contained one. Unless it's going back, that's nothing up to the
// picture on screen either.
spec fn is_decoding_for(feed: Feed, dragging: Drag) -> Bool {
  packets = feed.packets[video]
  feed.packets[audio].front == feed.media.timelines[audio].frames.size
    and match dragging.under_way {
      some(picture) => feed.media.timelines[video].frames.get(picture) is some(entry)
        and entry.nearest_key <= packets.earliest()
        and not (dragging.on_screen is some(shown) and packets.front <= shown < picture)
      none => packets.front == (dragging.on_screen else -1) + 1
    }
}

pub fn Pipeline.new(take media: Frozen<Media>, options: Options) -> Pipeline {
  claim result.pool_sizes() == result.shares()
  claim result.shares() == [
    options.blocks,
    options.packets,
    options.packets,
    options.spare_packets,
    options.frames,
    options.frames,
  ]

  Pipeline { feed: Feed.new(media, options), presenter: Presenter.new(media, options), media }
}

// Starts a new segment at `time`, in place of any that's still priming, and returns its number.
pub fn Pipeline.seek(edit self, time: Duration) -> Size fails PlayerError {
  // It succeeds whatever the stages are doing, and leaves nothing of an earlier seek queued.
  claim fails == (old @is_stopped or time < 0s or time > @media.duration())
  claim if succeeds { @feed.flushes() > (old @feed).flushes() }
  claim if succeeds {
    result == (old @presenter).segment + 1
      and result == @presenter.segment
      and @has_restarted_at(time)
  } else {
    identical(self, old self)
  }

  @check_destination(time)
  @feed.restart(time)
  @presenter.restart(time)
  @presenter.segment
}

// Whether nothing is queued, and playback is to go on from the frames that contain `time`.
spec fn Pipeline.has_restarted_at(self, time: Duration) -> Bool {
  @presenter.target == time
    and @presenter.drag is none
    and @presenter.opening is :shows_picture
    and @feed.starts_for(time)
    and every slot in 0..2 {
      @media.timelines[slot].is_frame_at(@presenter.next_frame[slot], time)
    }
    and @queued_buffers() == 0
}

// Begins a drag at `time`, in a new segment, or else moves the drag there. Returns its number.
pub fn Pipeline.drag(edit self, time: Duration) -> Size fails PlayerError {
  spec pictures = (old @media).timelines[video]
  spec progress = if old @presenter.offered is none {
    Progress.decoding((old @feed).packets[video].front)
  } else {
    :offered
  }

  claim fails == (old @is_stopped or time < 0s or time > @media.duration())
  claim if fails { identical(self, old self) }
  claim if succeeds {
    result == @presenter.segment
      and @presenter.target == time
      and @presenter.drag is some(dragging)
      and if old @presenter.drag is some(before) {
        result == old @presenter.segment and dragging.has_moved_from(before, pictures, progress)
      } else {
        result == old @presenter.segment + 1
          and @queued_buffers() == 0
          and dragging.on_screen is none
          and dragging.is_up_to_date(pictures)
      }
  }

  claim if succeeds and old @presenter.drag is none { @feed.flushes() > (old @feed).flushes() }

  // A move cancels none of the output's waits.
  claim if old @presenter.drag is not none {
    @presenter.has_acknowledged() == (old @presenter).has_acknowledged()
  }

  // The work on a picture that's under way is only thrown away for a stand-in that replaces it.
  claim if old @presenter.drag?.under_way is some(current)
      and @feed.flushes() != (old @feed).flushes() {
    @presenter.drag is some(dragging)
      and dragging.under_way != current
      and dragging.under_way == dragging.stand_in(pictures)
  }

  // That stand-in is the next packet, and the decoder isn't left working on an earlier one.
  claim if @presenter.drag?.under_way is some(picture)
      and picture != old @presenter.drag?.under_way {
    if pictures.frames[picture].is_key { @feed.packets[video].earliest() == picture }
  }

  @check_destination(time)
  if @presenter.drag is none {
    @feed.restart(@media.duration())  // That leaves nothing to read until a picture is asked for.
    @presenter.begin_drag(time)
  } else {
    @presenter.move_drag(time, @feed.packets[video].front)

    // A move only gives up one picture for a self-contained one, or one that's on the way to it.
    prove if old @presenter.drag?.under_way is some(current)
        and @presenter.drag?.under_way is some(picture) {
      pictures.frames[picture].is_key
        or (picture <= current
          and pictures.frames[picture].nearest_key <= pictures.frames[current].nearest_key)
    }
  }

  if @presenter.picture_to_decode() is some(picture) { @feed.head_for(picture) }
  @presenter.segment
}

// Ends any drag by starting a new segment at its newest time. Returns the current segment's number.
pub fn Pipeline.release(edit self, now: MonotonicTime) -> Size fails PlayerError {
  claim fails == old @is_stopped
  claim if succeeds { result == @presenter.segment }
  claim if old @presenter.drag is none {
    identical(self, old self)
  } else {
    @presenter.segment == old @presenter.segment + 1
      and @feed.flushes() > (old @feed).flushes()
      and @has_gone_on_from(old @presenter.target)
  }

  // It leaves out its picture just if the viewer will be looking at it.
  claim if old @presenter.drag is not none {
    every outcome: Outcome {
      @presenter.opening.keeps_after(outcome) == (old @presenter).leaves_target_on_screen(outcome)
    }
  }

  // From rest, the decoder never gets the picture on screen again, or any before it.
  claim if old @presenter.drag is some(before)
      and before.under_way is none
      and before.on_screen is some(shown) {
    @feed.packets[video].front == shown + 1 and not @presenter.opening.awaits_answer()
  }

  if @is_stopped { fail :stopped }
  if @presenter.drag is none { return @presenter.segment }

  @presenter.release(now)
  @feed.go_on_to(@presenter.next_frame[video], @presenter.target)
  @presenter.segment
}

// Whether nothing is queued, and playback is to go on from the frames that contain `time`, or from
// the next picture if that one is kept, with nothing decoded again that needn't be.
spec fn Pipeline.has_gone_on_from(self, time: Duration) -> Bool {
  kept = Int(@presenter.opening is not :shows_picture)
  @presenter.target == time
    and @presenter.drag is none
    and @media.timelines[video].is_frame_at(@presenter.next_frame[video] - kept, time)
    and @media.timelines[audio].is_frame_at(@presenter.next_frame[audio], time)
    and @feed.leads_to(@presenter.next_frame[video])
    and @media.timelines[audio].is_key_for(@feed.packets[audio].front, time)
    and @queued_buffers() == 0
}

fn Pipeline.check_destination(self, time: Duration) fails PlayerError {
  if @is_stopped { fail :stopped }
  if not (0s <= time <= @media.duration()) { fail :out_of_range }
}

pub fn Pipeline.pause(edit self, now: MonotonicTime) fails PlayerError {
  claim fails == @is_stopped
  claim if succeeds { @presenter.is_paused }
  claim if succeeds {
    every later: MonotonicTime { @presenter.position(later) == (old @presenter).position(now) }
  }

  if @is_stopped { fail :stopped }
  @presenter.pause(now)
}

pub fn Pipeline.resume(edit self, now: MonotonicTime) fails PlayerError {
  claim fails == @is_stopped
  claim if succeeds { not @presenter.is_paused }

  if @is_stopped { fail :stopped }
  @presenter.resume(now)
}

// Flushes for the last time. The feed is left with nothing to read, and the presenter where it was.
pub fn Pipeline.stop(edit self, now: MonotonicTime) {
  claim @is_stopped and (old @is_stopped or @queued_buffers() == 0)
  claim if not old @is_stopped {
    every later: MonotonicTime { @presenter.position(later) == (old @presenter).position(now) }
  }

  if @is_stopped { return }
  @is_stopped = true
  @feed.restart(@media.duration())
  @presenter.restart(@presenter.position(now))
}

// Returns whether a stage has a job to start, now or at a known time. It gets one job at a time, or
// it could finish them out of order.
pub fn Pipeline.has_job_for(self, stage: Stage) -> Bool {
  match stage {
    :reader => @feed.can_read()
    :splitter => @feed.can_split()
    :video_decoder => @can_decode(:video)
    :audio_decoder => @can_decode(:audio)
    :presenter => @presenter.ready_frame() is not none or @presenter.end_state() is :counting_down
  }
}

// The stages never all wait for each other while there's a frame or time left to play, or a seek or
// a drag that's yet to land.
pub proof fn never_deadlocks(pipeline: Pipeline) {
  require not pipeline.is_stopped and pipeline.held_buffers() == 0
  require (pipeline.presenter.end_state() is not :noted
      and not pipeline.presenter.is_paused
      and pipeline.presenter.drag is none)
    or not pipeline.presenter.has_arrived()

  claim pipeline.has_job_for(:reader)
    or pipeline.has_job_for(:splitter)
    or pipeline.has_job_for(:video_decoder)
    or pipeline.has_job_for(:audio_decoder)
    or pipeline.has_job_for(:presenter)

  // A presenter that waits has room for a frame that it's waiting for.
  presenter.waits_with_room(pipeline.presenter)

  // Room for a picture gives an earlier stage a job.
  room_makes_work(pipeline, :video)

  // So does room for a sound.
  room_makes_work(pipeline, :audio)
}

proof fn room_makes_work(pipeline: Pipeline, track: Track) {
  require not pipeline.is_stopped and pipeline.held_buffers() == 0
  claim if pipeline.presenter.waits_for(track) {
    pipeline.can_decode(track)
      or pipeline.can_decode(track.other())
      or pipeline.feed.can_read()
      or pipeline.feed.can_split()
  }

  if pipeline.presenter.waits_for(track) and not pipeline.can_decode(track) {
    feed.no_track_starves(pipeline.feed, track)
  }
}

// Returns whether a flush has overtaken a stage's job, given the count on its buffer.
pub fn Pipeline.is_stale(self, stage: Stage, flushes: Size) -> Bool {
  flushes != if stage is :reader { @feed.blocks.flushes } else { @feed.flushes() }
}

pub fn Pipeline.start_read(edit self) -> Read? { @feed.start_read() }

pub fn Pipeline.finish_read(edit self, take job: Read) { @feed.finish_read(job) }

pub fn Pipeline.start_split(edit self) -> Split? { @feed.start_split() }

pub fn Pipeline.finish_split(edit self, take job: Split) { @feed.finish_split(job) }

// A decoder's job is to decode a packet, and to fill a frame unless it comes before the target.
pub unique data Decode {
  track: Track,
  packet: Buffer,
  frame: Buffer?,
  is_repeat: Bool,  // It's the packet that the decoder had last, so there's only the frame to fill.
} must finish

pub fn Decode.perform(edit self, edit decoder: Decoder) {
  content = if @is_repeat { decoder.repeat() } else { decoder.decode(@packet.bytes) }
  if edit @frame is some(frame) { codec.render(content, edit frame.bytes) }
}

fn Pipeline.can_decode(self, track: Track) -> Bool {
  packets = @feed.packets[Int(track)]
  @presenter.has_room_for(track) and packets.queued() > 0 and packets.emptying is none
}

pub fn Pipeline.start_decode(edit self, track: Track) -> Decode? {
  claim never panics except [counter.one_more]

  // A decoder gets its track's packets in order, and the matching frame for each from the target
  // on.
  claim if result is some(job) {
    number = job.packet.number
    job.track == track
      and number == (old @feed).packets[Int(track)].front
      and @feed.packets[Int(track)].front == number + 1
      and if job.frame is some(frame) {
        frame.number == number
      } else {
        number < @presenter.next_frame[Int(track)]
      }
  }

  claim every slot in 0..2 {
    (slot == Int(track) and result is not none)
      or @feed.packets[slot].front == (old @feed).packets[slot].front
  }

  // Each picture is self-contained, or follows or repeats the last one that the decoder was given.
  claim if result is some(job) and track is :video {
    number = job.packet.number
    last = (old @feed).last_picture
    @feed.last_picture == number
      and job.is_repeat == (old @feed).repeats_picture
      and if job.is_repeat {
        last == number
      } else {
        @media.timelines[video].frames[number].is_key
          or (last is some(given) and given + 1 == number)
      }
  } else {
    @feed.last_picture == (old @feed).last_picture
  }

  // The decoder isn't moved until a release knows which picture comes first.
  claim if track is :video and @presenter.opening.awaits_answer() { result is none }

  if not @can_decode(track) { return none }
  is_repeat = track is :video and @feed.repeats_picture
  packet = @feed.take_packet(track)
  Decode { track, frame: @presenter.take_empty(track, packet.number), packet, is_repeat }
}

pub fn Pipeline.finish_decode(edit self, take job: Decode) {
  Decode { track, packet, frame, .. } = take job
  if frame is none and @presenter.frames[Int(track)].filling is not none { lane.wrong_job() }
  @feed.return_packet(track, packet)
  if take frame is some(decoded) { @presenter.add(track, decoded) }
}

pub fn Pipeline.note_end(edit self, now: MonotonicTime) { @presenter.note_end(now) }

pub fn Pipeline.start_offer(edit self, now: MonotonicTime) -> Offer? { @presenter.start_offer(now) }

pub fn Pipeline.finish_offer(edit self, take job: Offer, outcome: Outcome, now: MonotonicTime) {
  claim if old @presenter.drag is some(before) {
    counts = outcome is :presented and (old job).frame.segment == old @presenter.segment
    @presenter.drag?.on_screen == if counts { before.under_way } else { before.on_screen }
  }

  // A release whose picture turns out not to be on screen goes back for it.
  claim if (old @presenter).opening.is_overturned_by(outcome) {
    @presenter.opening is :shows_picture and @has_gone_on_from(old @presenter.target)
  }

  was_awaited = @presenter.opening.awaits_answer()
  @presenter.finish_offer(job, outcome, now)
  if was_awaited and @presenter.opening is :shows_picture {
    @feed.go_on_to(@presenter.next_frame[video], @presenter.target)
  }

  if @presenter.picture_to_decode() is some(picture) { @feed.head_for(picture) }
}

// Returns how many buffers are in their pools.
pub fn Pipeline.free_buffers(self) -> Int {
  // Every other buffer is in a queue or in a stage's hands.
  claim result + @queued_buffers() + @held_buffers() == @all_buffers()
  claim if @is_stopped and @held_buffers() == 0 { result == @all_buffers() }

  @feed.blocks.free()
    + @feed.packets[video].free()
    + @feed.packets[audio].free()
    + @feed.spare.size()
    + @presenter.frames[video].free()
    + @presenter.frames[audio].free()
}

// Once playback has stopped and the jobs are handed back, each pool has the number of buffers that
// it started with.
pub proof fn every_buffer_comes_home(pipeline: Pipeline) {
  require pipeline.is_stopped
  claim pipeline.queued_buffers() == 0
  claim every stage: Stage { not pipeline.has_job_for(stage) }
  claim if pipeline.held_buffers() == 0 { pipeline.pool_sizes() == pipeline.shares() }
}

// Whether no lane has a buffer that's queued, or that could be put in its queue.
spec fn Pipeline.is_drained(self) -> Bool {
  @feed.blocks.is_drained() and every slot in 0..2 {
    @feed.packets[slot].is_drained() and @presenter.frames[slot].is_drained()
  }
}

// How many buffers each pool has now.
spec fn Pipeline.pool_sizes(self) -> [Size; 6] {
  [
    @feed.blocks.free(),
    @feed.packets[video].free(),
    @feed.packets[audio].free(),
    @feed.spare.size(),
    @presenter.frames[video].free(),
    @presenter.frames[audio].free(),
  ]
}

// How many buffers are each pool's own.
spec fn Pipeline.shares(self) -> [Size; 6] {
  [
    @feed.blocks.share,
    @feed.packets[video].share,
    @feed.packets[audio].share,
    @feed.options.spare_packets,
    @presenter.frames[video].share,
    @presenter.frames[audio].share,
  ]
}

pub spec fn Pipeline.queued_buffers(self) -> Int {
  @feed.blocks.queued()
    + @feed.packets[video].queued()
    + @feed.packets[audio].queued()
    + @presenter.frames[video].queued()
    + @presenter.frames[audio].queued()
}

pub spec fn Pipeline.held_buffers(self) -> Int {
  @feed.blocks.in_use()
    + @feed.packets[video].in_use()
    + @feed.packets[audio].in_use()
    + @presenter.frames[video].in_use()
    + @presenter.frames[audio].in_use()
}

pub spec fn Pipeline.all_buffers(self) -> Int {
  @feed.blocks.share
    + @feed.packets[video].share
    + @feed.packets[audio].share
    + @feed.options.spare_packets
    + @presenter.frames[video].share
    + @presenter.frames[audio].share
}
