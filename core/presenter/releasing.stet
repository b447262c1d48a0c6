// Letting go of a drag: whether its picture stays on screen, or has still to be presented.

part of presenter

// Whether a segment has to present the picture at its target.
pub type Opening =
  | shows_picture
  | keeps_picture  // A drag left it on screen, so the pictures go on from the next one.
  // The same, provided that this is what becomes of the drag's picture that the output still holds.
  | keeps_picture_if(Outcome)

// Returns whether a release awaits the output's answer. Until that comes, it doesn't know which
// picture is first, so it decodes none, its position stands, and it hasn't arrived or ended.
pub fn Opening.awaits_answer(self) -> Bool {
  claim result == (self is not :shows_picture and self is not :keeps_picture)

  self is :keeps_picture_if(_)
}

// Whether the picture is kept, once any that the output holds has had this outcome.
pub spec fn Opening.keeps_after(self, outcome: Outcome) -> Bool {
  self is :keeps_picture or self == :keeps_picture_if(outcome)
}

// Whether this outcome shows that the picture isn't on screen after all.
pub spec fn Opening.is_overturned_by(self, outcome: Outcome) -> Bool {
  self is :keeps_picture_if(needed) and outcome != needed
}

// Whether the last picture that the drag presents contains its time, if it ends now and any frame
// that the output holds has this outcome.
pub spec fn Presenter.leaves_target_on_screen(self, outcome: Outcome) -> Bool {
  last: Size? = if @offered is some(frame) and frame.segment == @segment and outcome is :presented {
    frame.number
  } else {
    @drag?.on_screen
  }

  last is some(number)
    and @media.timelines[video].frames.get(number) is some(entry)
    and entry.start <= @target < entry.end
}

// Ends the drag as a seek to its newest time does, but keeps the picture there if it's on screen.
pub fn Presenter.release(edit self, now: MonotonicTime) {
  proved require @drag is not none and 0s <= @target <= @media.duration()
  claim @segment == old @segment + 1 and @target == old @target and @drag is none
  claim @frames[video].is_drained() and @frames[audio].is_drained()
  claim is_unplayed(@media, @next_frame, @target, @opening)
  claim @is_primed == @has_both_tracks()

  // The position stays at the target, however long priming takes.
  claim every later: MonotonicTime {
    if later == now or @is_paused or not @is_primed { @position(later) == @target }
  }

  opening = @opening_after_drag()
  @restart(@target)
  if opening is :shows_picture { return }

  @opening = opening
  turn_to(@next_frame[video] + 1, edit @frames[video], edit @next_frame[video])
  @is_primed = @has_enough_to_start()

  // It's only primed already if there's nothing left, and then no frame will start the clock.
  if @is_primed and not @is_paused { @clock.start(now) }
}

fn Presenter.opening_after_drag(self) -> Opening {
  picture = @media.timelines[video].frame_at(@target)
  held = if @offered?.segment == @segment { @offered?.number } else { none }
  if held == picture { return :keeps_picture_if(:presented) }
  if @drag?.on_screen != picture { return :shows_picture }
  if held is none { :keeps_picture } else { :keeps_picture_if(:interrupted) }
}

// Gives a release the output's answer, if it awaits one. If its picture turns out not to be on
// screen, it primes again from that one. It has offered nothing yet.
fn Presenter.settle_release(edit self, outcome: Outcome, now: MonotonicTime) {
  :keeps_picture_if(needed) = @opening else return
  if outcome == needed {
    @opening = :keeps_picture
    if @clock.is_running() { @clock.start(now) }  // The position has stood still until now.
  } else {
    @opening = :shows_picture
    @is_primed = false
    @clock.stop_at(@target)
    turn_to(@next_frame[video] - 1, edit @frames[video], edit @next_frame[video])
    @frames[audio].flush(@next_frame[audio])
  }
}
