// An output that refuses a frame, with no command to make it do so.

part of presenter

// How long a frame waits before it's offered again.
const retry_delay = 1ms

data Refusal { frame: Frame, at: MonotonicTime }

fn Presenter.note_refusal(edit self, frame: Frame, outcome: Outcome, now: MonotonicTime) {
  if outcome is :interrupted and @allows(frame) { @refusal = Refusal { frame, at: now } }
}

// Returns how long a frame that was refused still has to wait, if it does.
fn Presenter.time_until_retry(self, frame: Frame, now: MonotonicTime) -> Duration? {
  refusal = try @refusal
  waited = now - refusal.at
  if refusal.frame == frame and waited < retry_delay { retry_delay - waited } else { none }
}
