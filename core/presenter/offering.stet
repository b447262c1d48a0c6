// Offering a frame to the output, and taking it back.

part of presenter

// The presentation stage's job is to offer a frame to the output.
pub unique data Offer { frame: Frame, buffer: Buffer } must finish

// Returns the next frame, if it's decoded and may be presented.
pub fn Presenter.ready_frame(self) -> Frame? {
  if not (@is_primed or @drag is not none) or @offered is not none { return none }
  frame = try @upcoming()
  if @allows(frame) and @frames[Int(frame.track)].queued() > 0 { frame } else { none }
}

// Returns how long it is until the next frame or the end is due, or none if neither is ready.
pub fn Presenter.time_until_due(self, now: MonotonicTime) -> Duration? {
  claim (result is not none) == (@ready_frame() is not none or @end_state() is :counting_down)

  if @end_state() is :counting_down { return @media.duration() - @clock.read(now) }
  frame = try @ready_frame()
  @time_until_retry(frame, now) else (@due(frame) - @clock.read(now))
}

pub fn Presenter.start_offer(edit self, now: MonotonicTime) -> Offer? {
  claim never panics
  claim if result is some(offer) {
    frame = offer.frame
    @offered == frame
      and frame.segment == @segment
      and offer.buffer.flushes == @frames[Int(frame.track)].flushes
      and offer.buffer.number == frame.number
      and frame.number == @next_frame[Int(frame.track)]
      and if @drag is some(dragging) {
        frame.track is :video and dragging.under_way == frame.number
      } else {
        old @is_primed and (not @is_paused or (frame.track is :video and frame.start <= @target))
      }
  }

  // A drag's picture is offered as soon as it's decoded and the output is free, unless it has just
  // been refused.
  claim if @drag is not none and old @offered is none and (old @frames)[video].queued() > 0 {
    result is not none
      or (@refusal is some(refusal) and refusal.frame == @upcoming() and now - refusal.at < 1ms)
  }

  claim if result is some(offer) and @refusal is some(refusal) and refusal.frame == offer.frame {
    now - refusal.at >= 1ms
  }

  // A picture that a release kept isn't offered again, so nothing is while playback is paused.
  claim if result is some(offer) and @opening is not :shows_picture {
    not @is_paused and (offer.frame.track is :audio or offer.frame.start > @target)
  }

  // The tracks keep in step: no frame goes ahead of an earlier one, or if it's paced, of its time.
  claim if result is some(offer) and @drag is none {
    (not @options.is_paced or offer.frame.start <= max((old self).position(now), @target))
      and every slot in 0..2 {
        if @media.timelines[slot].frames.get(@next_frame[slot]) is some(entry) {
          offer.frame.start <= max(entry.start, @target)
        }
      }
  }

  claim if result is none {
    @ready_frame() == old @ready_frame()
      and (@end_state() is :counting_down) == (old @end_state() is :counting_down)
  }

  // The frame's times are those in the index.
  claim if result is some(offer) {
    entry = @media.timelines[Int(offer.frame.track)].frames[offer.frame.number]
    offer.frame.start == entry.start and offer.frame.end == entry.end
  }

  frame = try @ready_frame()
  if @time_until_retry(frame, now) is not none { return none }
  is_playing = not @is_paused and @drag is none
  if is_playing and not @clock.pace(@due(frame), @options, now) { return none }

  if @frames[Int(frame.track)].next_number() != frame.number { panic("frames are out of order") }
  @offered = frame
  Offer { frame, buffer: @frames[Int(frame.track)].take_next() }
}

pub fn Presenter.finish_offer(edit self, take job: Offer, outcome: Outcome, now: MonotonicTime) {
  spec counts = outcome is :presented and (old job).frame.segment == old @segment
  spec goes_back = (old @opening).is_overturned_by(outcome)
  claim if old @drag is none {
    every track: Track {
      @next_frame[Int(track)]
        == (old @next_frame)[Int(track)]
          + Int(counts and track == old job.frame.track)
          - Int(goes_back and track is :video)
    }
  }

  claim if goes_back {
    is_unplayed(@media, @next_frame, @target, @opening)
      and @frames[video].is_drained()
      and @frames[audio].is_drained()
  }

  // What a drag has on screen is what it last presented, and it then turns to the newest move.
  claim if old @drag is not none and counts {
    @drag is some(dragging)
      and dragging.on_screen == (old job).frame.number
      and dragging.is_up_to_date(@media.timelines[video])
  } else {
    @drag == old @drag
  }

  // A frame was refused if it wasn't presented, though no command was waiting for it.
  claim if outcome is :interrupted and old @has_acknowledged() {
    @refusal == Refusal { frame: (old job).frame, at: now }
  } else {
    @refusal == old @refusal
  }

  claim every slot in 0..2 { @frames[slot].filling == (old @frames)[slot].filling }
  claim @target == old @target
  claim @opening
    == if (old @opening).keeps_after(outcome) { :keeps_picture } else { :shows_picture }

  @settle_release(outcome, now)
  @note_refusal(job.frame, outcome, now)
  @take_back(job, outcome)
}

// Takes the frame off offer. If it was presented, and is of this segment, its track moves on.
fn Presenter.take_back(edit self, take job: Offer, outcome: Outcome) {
  proved require not @opening.awaits_answer()

  Offer { frame, buffer } = take job
  if @offered.take() != frame { lane.wrong_job() }
  slot = Int(frame.track)
  @frames[slot].put(buffer, if outcome is :interrupted { :front } else { :pool })
  if outcome is :interrupted or frame.segment != @segment { return }

  @next_frame[slot] += 1
  if edit @drag is some(dragging) {
    dragging.advance(@media.timelines[video])
    turn_to(dragging.under_way, edit @frames[video], edit @next_frame[video])
  }
}
