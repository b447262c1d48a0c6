// The end of playback.

part of presenter

// Returns whether every frame has been presented and, with pacing, has had its time. Ask this if
// you know the time, and `end_state` if you don't.
pub fn Presenter.has_ended_by(self, now: MonotonicTime) -> Bool {
  claim result
    == (@has_presented_all() and (not @options.is_paced or @position(now) == @media.duration()))

  match @end_state() {
    :not_yet => false
    :counting_down => @clock.read(now) >= @media.duration()
    :noted => true
  }
}

// What's known of the end without reading the time.
pub type EndState =
  | not_yet        // There's more to present, or the clock is stopped short of the end.
  | counting_down  // Only the passing of time stands between playback and its end.
  | noted          // The end has come, and only a new segment undoes that.

pub fn Presenter.end_state(self) -> EndState {
  claim (result is :noted)
    == (@has_presented_all() and (not @options.is_paced or @clock.position >= @media.duration()))

  if @drag is not none or @opening.awaits_answer() { return :not_yet }
  if @upcoming_in(:video) is not none or @upcoming_in(:audio) is not none { return :not_yet }
  if not @options.is_paced or @clock.position >= @media.duration() { return :noted }
  if @clock.is_running() { :counting_down } else { :not_yet }
}

// Ends the countdown if its time is up.
pub fn Presenter.note_end(edit self, now: MonotonicTime) {
  claim (@end_state() is :noted) == (old @end_state() is :noted or (old self).has_ended_by(now))

  if @end_state() is :counting_down and @has_ended_by(now) {
    @clock.run_from(@media.duration(), now)
  }
}

spec fn Presenter.has_presented_all(self) -> Bool {
  @drag is none and not @opening.awaits_answer() and not has_frames_left(@media, @next_frame)
}

spec fn has_frames_left(media: Media, next_frame: [Size; 2]) -> Bool {
  next_frame[video] < media.timelines[video].frames.size
    or next_frame[audio] < media.timelines[audio].frames.size
}
