// The end of the pipeline: the lanes of decoded frames, and which frame is presented when.
//
// This file has the state and its rules, seeking, pausing and the order of frames. Each other
// subject is a part in presenter/.

part presenter/priming, presenter/offering, presenter/refusals
part presenter/dragging, presenter/releasing, presenter/ending

import ./counter
import ./drag { Drag, Progress }
import ./lane { Buffer, Lane }
import ./media { Media, Track, audio, video }
import ./media_clock { MediaClock }
import ./options { Options }

pub data Frame {
  track: Track,
  number: Size,  // its place in its track, from 0
  start: Duration,
  end: Duration,
  segment: Size,  // the number of the seek, drag or release that it follows, or 0 before the first
}

// What became of a frame that was offered. One that was interrupted is offered again, unless a seek
// or a stop has made it stale.
pub type Outcome = presented | interrupted

pub type Presenter {
  pub readonly media: Frozen<Media>,
  pub readonly options: Options,
  pub readonly frames: [Lane; 2],               // by track
  pub readonly segment: Size = 0,               // the number that frames carry
  pub readonly target: Duration = 0s,           // where this segment starts, or a drag's time
  pub readonly next_frame: [Size; 2] = [0, 0],  // for each track, the frame to present next
  pub readonly is_primed: Bool,
  pub readonly is_paused: Bool = false,
  clock: MediaClock = MediaClock.new(),
  pub readonly offered: Frame? = none,  // the frame that the presentation stage is holding
  refusal: Refusal? = none,             // the latest
  pub readonly drag: Drag? = none,
  pub readonly opening: Opening = :shows_picture,
}
  claim @frames[video].borrowed == 0 and @frames[audio].borrowed == 0
  // The frame on offer is the only one that's out of its lane.
  claim every slot in 0..2 { is_out_on_offer(@frames[slot], slot, @offered, @segment) }
  // Each lane goes on from the frame to present next, or from the one after if that's on offer.
  claim every slot in 0..2 {
    @frames[slot].front
      == @next_frame[slot]
        + Int(@frames[slot].emptying is some(label) and label.flushes == @frames[slot].flushes)
  }
  claim if @offered is some(frame) and frame.segment == @segment {
    (@is_primed or @drag is not none) and frame.number == @next_frame[Int(frame.track)]
  }
  // The clock stands still while playback is paused or priming.
  claim if @is_paused or not @is_primed { @clock.since is none }
  // Otherwise it only waits for the segment's first frame.
  claim if @drag is none and (not @is_primed or (not @is_paused and @clock.since is none)) {
    @offered?.segment != @segment and is_unplayed(@media, @next_frame, @target, @opening)
  }
  // With no frame left to start it, the clock runs until the end.
  claim if @is_primed and not @is_paused and @clock.since is none {
    is_before_media(@target)
      or has_frames_left(@media, @next_frame)
      or @clock.position >= @media.duration()
  }
  // Once a release has kept the picture at the target, only later ones are to come.
  claim if @opening is not :shows_picture {
    @drag is none
      and not is_before_media(@target)
      and not (@media.timelines[video].frames.get(@next_frame[video]) is some(next)
        and next.start <= @target)
  }
  // That's only in doubt while the output holds an older frame, and so before anything has played.
  claim if @opening.awaits_answer() {
    @offered is some(frame)
      and frame.segment < @segment
      and is_unplayed(@media, @next_frame, @target, @opening)
  }
  // A drag follows its newest time, isn't primed, and has no sound to come.
  claim if @drag is some(dragging) {
    dragging.is_for(@media.timelines[video], @target)
      and not @is_primed
      and @next_frame[audio] == @media.timelines[audio].frames.size
      and @frames[audio].is_drained()
  }
  // Its lane only holds the picture that's under way.
  claim if @drag is some(dragging) {
    match dragging.under_way {
      some(picture) => @next_frame[video] == picture and @frames[video].back <= picture + 1
      none => @frames[video].back == @next_frame[video]
    }
  }
  // Only a seek or a drag's beginning or end changes the segment, so an old one never comes back.
  claim every pub method except [restart, begin_drag, release] { @segment == old @segment }
  // Only a seek, a drag, a release or a frame that's handed back changes which frames come next.
  claim every pub method except [restart, begin_drag, move_drag, release, finish_offer] {
    @next_frame == old @next_frame
      and @drag == old @drag
      and @target == old @target
      and @opening == old @opening
  }
  // A frame stays on offer until the presentation stage hands it back, whatever commands come.
  claim every pub method except [start_offer, finish_offer] { @offered == old @offered }
  // No command cuts a refused frame's wait short.
  claim every pub method except [finish_offer] { @refusal == old @refusal }
  // A pause lasts until it's ended, even through a seek.
  claim every pub method except [resume] { @is_paused or not old @is_paused }
  claim every pub method except [pause] { old @is_paused or not @is_paused }
  // Priming only ends once both tracks have their frames.
  claim every pub method {
    if @is_primed and not old @is_primed { @has_both_tracks() }
  }
  // It does end then, and each lane has room for that many frames.
  claim every pub method {
    if (old self).is_primed_in_time() { @is_primed_in_time() }
  }
  claim every slot in 0..2 { @frames[slot].share >= @options.prime_frames }

// Whether no frame contains `target`, because it's negative. Some claims have to excuse that, for
// the sake of a stop. It restarts the presenter at the clock's position, and nothing tells the
// prover that `now` never goes backward. `Pipeline` claims that no other target is negative.
spec fn is_before_media(target: Duration) -> Bool { target < 0s }

// Whether the tracks are still at the frames that a seek or a release at `target` starts them at.
spec fn is_unplayed(
  media: Media,
  next_frame: [Size; 2],
  target: Duration,
  opening: Opening,
) -> Bool {
  picture = next_frame[video] - Int(opening is not :shows_picture)
  is_before_media(target)
    or (media.timelines[video].is_frame_at(picture, target)
      and next_frame[video] <= media.timelines[video].frames.size
      and media.timelines[audio].is_frame_at(next_frame[audio], target))
}

// Whether the buffer that's out of a lane is that of the frame on offer, and is stale just if the
// frame is.
spec fn is_out_on_offer(frames: Lane, slot: Int, offered: Frame?, segment: Int) -> Bool {
  if offered is some(frame) and Int(frame.track) == slot {
    frames.emptying is some(label)
      and label.number == frame.number
      and frame.segment <= segment
      and (label.flushes == frames.flushes) == (frame.segment == segment)
  } else {
    frames.emptying is none
  }
}

pub fn Presenter.new(take media: Frozen<Media>, options: Options) -> Presenter {
  claim result.is_primed == result.has_both_tracks()

  frames = [
    Lane.new(options.frames, options.video_frame_size),
    Lane.new(options.frames, options.audio_frame_size),
  ]

  Presenter { is_primed: media.duration() == 0s, media, options, frames }
}

// Returns how often the decoded pictures have been flushed. Each landing follows such a flush.
pub fn Presenter.flushes(self) -> Size { @frames[video].flushes }

// Drops all that's queued, and starts a new segment at the frames that contain `time`.
pub fn Presenter.restart(edit self, time: Duration) {
  claim @segment == old @segment + 1 and @target == time and @drag is none
  claim @opening is :shows_picture
  claim @frames[video].is_drained() and @frames[audio].is_drained()
  claim if not is_before_media(time) {
    every slot in 0..2 { @media.timelines[slot].is_frame_at(@next_frame[slot], time) }
  }

  claim @is_primed == @has_both_tracks()

  // The position stays at `time`, however long the new frames take to come.
  claim if time <= @media.duration() {
    every now: MonotonicTime { @position(now) == time }
  }

  @segment = counter.one_more(@segment)
  @drag = none
  @opening = :shows_picture
  @target = time
  @clock.stop_at(time)
  @next_frame = [@media.timelines[video].frame_at(time), @media.timelines[audio].frame_at(time)]
  @frames[video].flush(@next_frame[video])
  @frames[audio].flush(@next_frame[audio])
  @is_primed = @has_enough_to_start()
}

// Starts a track again at `frame`, if there is one. Any that it was decoding becomes stale.
fn turn_to(frame: Size?, edit frames: Lane, edit next_frame: Size) {
  next_frame = frame else return
  frames.flush(next_frame)
}

pub fn Presenter.pause(edit self, now: MonotonicTime) {
  claim @is_paused
  claim every later: MonotonicTime { @position(later) == (old self).position(now) }

  @clock.stop_at(@position(now))
  @is_paused = true
}

pub fn Presenter.resume(edit self, now: MonotonicTime) {
  claim not @is_paused
  claim @position(now) == (old self).position(now)

  if @is_paused and @is_primed { @clock.start(now) }
  @is_paused = false
}

// Returns how far playback has got, which is never past a frame that's still to be presented, or
// else a drag's newest time.
pub fn Presenter.position(self, now: MonotonicTime) -> Duration {
  claim if @drag is not none { result == @target }

  if @drag is not none or @opening.awaits_answer() { return @target }
  if @options.is_paced and @end_state() is :noted { return @media.duration() }
  min(@clock.read(now), if @upcoming() is some(frame) { @due(frame) } else { @media.duration() })
}

// Returns the frame that comes next, whether or not it's decoded yet, or none at the end. A picture
// goes before a sound that's due at the same time.
pub fn Presenter.upcoming(self) -> Frame? {
  picture = @upcoming_in(:video) else return @upcoming_in(:audio)
  sound = @upcoming_in(:audio) else return picture
  if @due(picture) <= @due(sound) { picture } else { sound }
}

fn Presenter.upcoming_in(self, track: Track) -> Frame? {
  number = @next_frame[Int(track)]
  entry = try @media.timelines[Int(track)].frames.get(number)
  Frame { track, number, start: entry.start, end: entry.end, segment: @segment }
}

// A frame that contains the target is due at the target, though it may start earlier.
fn Presenter.due(self, frame: Frame) -> Duration { max(frame.start, @target) }

// Returns whether a frame is the picture at the target, which a viewer who scrubs while paused
// still needs to see.
fn Presenter.is_preview(self, frame: Frame) -> Bool {
  frame.track is :video and frame.start <= @target
}

// Returns whether a frame may be presented, as things stand.
pub fn Presenter.allows(self, frame: Frame) -> Bool {
  frame.segment == @segment and (not @is_paused or @drag is not none or @is_preview(frame))
}

// Returns whether the commands so far have taken effect, which is when the presentation stage has
// let go of any frame that they forbid.
pub fn Presenter.has_acknowledged(self) -> Bool {
  claim if result and @offered is some(frame) { frame.segment == @segment }
  claim if @offered is none { result }

  // A pause waits for any frame but a drag's or the picture at the target, and nothing else holds
  // one up.
  claim if @offered is some(frame) and frame.segment == @segment {
    result
      == (not @is_paused or @drag is not none or (frame.track is :video and frame.start <= @target))
  }

  if @offered is some(frame) { @allows(frame) } else { true }
}

// Returns whether this segment is primed, and its picture, if it has one, is on screen. A drag has
// arrived while it's at rest.
pub fn Presenter.has_arrived(self) -> Bool {
  spec picture = @media.timelines[video].frames.get(@next_frame[video])
  claim if @drag is some(dragging) {
    result == (dragging.on_screen == dragging.wanted and dragging.under_way is none)
  } else {
    result
      == (@is_primed
        and not @opening.awaits_answer()
        and not (picture is some(entry) and entry.start <= @target))
  }

  if @drag is some(dragging) { return dragging.under_way is none }
  if @opening.awaits_answer() { return false }
  @is_primed and not (@upcoming_in(:video) is some(frame) and @is_preview(frame))
}
