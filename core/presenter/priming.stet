// Taking frames from the decoders, until both tracks have enough to start and from then on.

part of presenter

// Returns whether a track's decoder may go on. In a drag it stops at the picture that's under way,
// so that a move forward can go on from there. It also stays put until a release knows which
// picture comes first, or it might pass that one.
pub fn Presenter.has_room_for(self, track: Track) -> Bool {
  if track is :video and @opening.awaits_answer() { return false }
  @frames[Int(track)].free() > 0 and (@drag is none or @picture_to_decode() is not none)
}

// Hands a decoder the buffer for a frame. Frames before the target get none, since they're only
// decoded for the sake of those that follow.
pub fn Presenter.take_empty(edit self, track: Track, number: Size) -> Buffer? {
  require @frames[Int(track)].free() > 0
  proved require @frames[Int(track)].filling is none
  proved require number < @next_frame[Int(track)] or number == @frames[Int(track)].back
  proved require number < @media.frame_count(track)
  proved require @drag is none or (track is :video and @picture_to_decode() is not none)
  claim never panics

  if number < @next_frame[Int(track)] { return none }
  @frames[Int(track)].take_empty()
}

pub fn Presenter.add(edit self, track: Track, take frame: Buffer) {
  proved require @is_primed_in_time()

  @frames[Int(track)].put(frame, :back)
  if @drag is none and @has_enough_to_start() { @is_primed = true }
}

fn Presenter.has_enough_to_start(self) -> Bool { @has_enough_of(:video) and @has_enough_of(:audio) }

fn Presenter.has_enough_of(self, track: Track) -> Bool {
  left = @media.frame_count(track) - @next_frame[Int(track)]
  @frames[Int(track)].queued() >= min(@options.prime_frames, left)
}

spec fn Presenter.has_both_tracks(self) -> Bool {
  every slot in 0..2 {
    queued = @frames[slot].queued()
    queued >= @options.prime_frames
      or @next_frame[slot] + queued >= @media.timelines[slot].frames.size
  }
}

pub spec fn Presenter.is_primed_in_time(self) -> Bool {
  @is_primed or @drag is not none or not @has_both_tracks()
}

// Whether a track's next frame to decode is holding up a drag, priming or playback, and there's a
// buffer for it.
pub spec fn Presenter.waits_for(self, track: Track) -> Bool {
  frames = @frames[Int(track)]
  entry = @media.timelines[Int(track)].frames.get(frames.back) else return false
  if frames.free() == 0 { return false }
  if @drag is some(dragging) { return dragging.under_way == frames.back }
  if not @is_primed { return frames.queued() < @options.prime_frames }

  other = Int(track.other())
  not (@media.timelines[other].frames.get(@next_frame[other]) is some(theirs)
    and max(theirs.start, @target) < entry.start)
}

// The presenter only ever waits for the clock, or for a frame that it has room for.
pub proof fn waits_with_room(presenter: Presenter) {
  require presenter.is_primed_in_time()
  require presenter.frames[video].in_use() == 0 and presenter.frames[audio].in_use() == 0
  require not (presenter.has_arrived()
    and (presenter.is_paused or presenter.end_state() is :noted or presenter.drag is not none))
  require not is_before_media(presenter.target)
  claim presenter.ready_frame() is not none
    or presenter.end_state() is :counting_down
    or presenter.waits_for(:video)
    or presenter.waits_for(:audio)
}
