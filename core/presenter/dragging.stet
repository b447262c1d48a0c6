// Dragging: one picture at a time, with no sound, priming or clock. core/drag.stet picks them.

part of presenter

// Starts a new segment that has no sound and is never primed, so its clock stands still.
pub fn Presenter.begin_drag(edit self, time: Duration) {
  proved require time >= 0s
  claim @segment == old @segment + 1 and @target == time
  claim @drag is some(dragging)
    and dragging.on_screen is none
    and dragging.is_up_to_date(@media.timelines[video])
  claim @frames[video].is_drained() and @frames[video].back == @next_frame[video]
  claim if @drag?.under_way is none { @next_frame[video] == 0 }

  @restart(time)
  dragging = Drag.new(@media.timelines[video], time)
  @drag = dragging
  @is_primed = false
  turn_to(dragging.under_way, edit @frames[video], edit @next_frame[video])
  turn_to(@media.frame_count(:audio), edit @frames[audio], edit @next_frame[audio])
}

// Moves the drag. `next_packet` is the one that the video decoder gets next.
pub fn Presenter.move_drag(edit self, time: Duration, next_packet: Size) {
  proved require time >= 0s
  claim old @drag is some(was)
    and @drag is some(moved)
    and moved.has_moved_from(
      was,
      @media.timelines[video],
      if @offered is none { :decoding(next_packet) } else { :offered },
    )

  progress: Progress = if @offered is none { :decoding(next_packet) } else { :offered }
  edit dragging = @drag else panic("there's a drag to move")
  before = dragging.under_way
  dragging.move(@media.timelines[video], time, progress)
  @target = time
  if dragging.under_way != before {
    turn_to(dragging.under_way, edit @frames[video], edit @next_frame[video])
  }
}

// Returns the picture that a drag has under way, until the decoder has started on it.
pub fn Presenter.picture_to_decode(self) -> Size? {
  if @drag?.under_way == @frames[video].back { @frames[video].back } else { none }
}
