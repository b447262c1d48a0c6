// A playback pipeline that can seek, drag, pause and stop while every stage is blocked.
//
//     reader -> splitter -> video decoder -> presenter
//                        -> audio decoder ->
//
// Each stage has its own thread. Provide `Player` with `open`, and then call `run`. Any task or
// thread inside that `with` may give commands.

pub module

part hub, stages

import cores
import tasks
import ./core/clip
import ./core/codec { Decoder }
import ./core/counter
import ./core/feed { Read, Split }
import ./core/lane
import ./core/media as media_module
import ./core/options as options_module { decode_time }
import ./core/pipeline { Decode, Pipeline }
import ./core/presenter { Offer }

pub type Count = options_module.Count

pub type Clip = clip.Clip
pub type Frame = presenter.Frame
pub type Media = media_module.Media
pub type MediaError = media_module.MediaError
pub type Options = options_module.Options
pub type Outcome = presenter.Outcome
pub type Packet = media_module.Packet
pub type PlayerError = pipeline.PlayerError
pub type Stage = pipeline.Stage
pub type Track = media_module.Track

// Allocates a pipeline's buffers, and returns it as a provider for `Player`.
pub fn open(take media: Media, options: Options = Options {}) -> Hub uses tasks {
  Hub.new(media, options)
}

// Plays while `control` runs, then stops, and returns `control`'s result. However this ends, the
// threads have ended and every buffer is back in its pool. Only `main`'s own task can call it.
//
// `present` is called on the presenter's thread with each frame and its bytes. It may wait, as for
// a full sound card. A seek, a stop, or a drag's beginning or end cancels its waits. So does a
// pause, unless it holds the picture that a seek lands on, or a drag's. It should then return
// promptly, with `:interrupted` if it didn't present the frame. A failure after such a cancel
// counts as that. If it returns `:interrupted` with no cancel, as for a device that's busy, the
// frame is offered again 1 ms later.
//
// A seek or a pause from inside `present` can fail with `:canceled`, and still takes effect. Ignore
// that failure, and say what was presented.
//
// If either function fails, the pipeline stops, the other's waits are canceled, and this fails too.
pub fn run<R: Owned, E: Copy>(
  present: concurrent fn(Frame, [u8]) -> Outcome fails E,
  control: concurrent fn() -> R fails E,
) -> R fails E uses Player, tasks {
  (_, ending) = tasks.all(
    () => run_stages(present),
    () => {
      // This task starts first, and the stages' threads can't start until it waits.
      _ = tasks.sleep(0s)

      ended = Ending<R, E>.returned(control()) catch e { :failed(e) }
      Player.stop()
      ended
    },
  )

  match take ending {
    :returned(result) => result
    :failed(e) => fail e
  }
}

// `control`'s failure is held back, or one that only says that playback has stopped could hide the
// failure of `present` that stopped it.
type Ending<R: Owned, E: Copy> = returned(R) | failed(E)

// Moves to `time`, and returns the new segment's number. Returning is the acknowledgment: from then
// on, no frame of an earlier segment is presented. It doesn't wait for the new frames, and each
// call replaces the one before, so use `drag` to show pictures while the viewer is still moving.
pub fn seek(time: Duration) -> Size fails PlayerError uses Player, tasks {
  claim if succeeds {
    Player.seek(time) called and after Player.seek(_) returned _ { was_acknowledged() }
  }

  segment = Player.seek(time)
  wait_for_acknowledgment()
  segment
}

// Drags to `time`, and returns the drag's segment number. Call it as often as the viewer moves.
//
// The first call begins the drag, and is acknowledged as a seek is. Later ones only move it, and
// return at once. Until `release` or a seek, only pictures are presented: the one at the newest
// time, and before it the nearest self-contained one, if that's nearer than the picture on screen.
pub fn drag(time: Duration) -> Size fails PlayerError uses Player, tasks {
  claim if succeeds {
    Player.drag(time) called and after Player.drag(_) returned :began(_) { was_acknowledged() }
  }

  match Player.drag(time) {
    :began(segment) => {
      wait_for_acknowledgment()
      segment
    }
    :moved(segment) => segment
  }
}

// Ends a drag, and returns the new segment's number once that's acknowledged. With no drag, it
// changes nothing and returns the current number.
//
// Playback goes on from the drag's newest time. If the picture there is on screen, it isn't
// presented again, and otherwise the frames are those of a seek to that time. Either way, the
// decoder goes on from where the drag left it, if that's on the way.
pub fn release() -> Size fails PlayerError uses Player, tasks {
  claim if succeeds {
    Player.release called and after Player.release returned _ { was_acknowledged() }
  }

  segment = Player.release()
  wait_for_acknowledgment()
  segment
}

// Once this returns, nothing is presented until `resume`, except the picture that a seek lands on,
// and a drag's pictures.
pub fn pause() fails PlayerError uses Player, tasks {
  claim if succeeds {
    Player.pause called and after Player.pause returned _ { was_acknowledged() }
  }

  Player.pause()
  wait_for_acknowledgment()
}

pub fn resume() fails PlayerError uses Player { Player.resume() }

// Once this returns, nothing is presented again. Stopping twice does no harm.
pub fn stop() fails PlayerError uses Player, tasks {
  claim if succeeds {
    Player.stop called and after Player.stop returned _ { was_acknowledged() }
  }

  Player.stop()
  wait_for_acknowledgment()
}

// Waits until the newest seek or release has landed: both tracks are primed, and its picture is on
// screen. During a drag, it waits until the wanted picture is on screen to stay.
pub fn wait_for_arrival() fails PlayerError uses Player, tasks {
  wait_while_running(reached => reached.last_arrived)
}

// Waits until every frame has been presented and, with pacing, the position has reached the end of
// the media. A drag's pictures don't count.
pub fn wait_for_end() fails PlayerError uses Player, tasks {
  wait_while_running(reached => reached.last_ended)
}

pub fn status() -> Status uses Player { Player.status() }

spec fn was_acknowledged() -> Bool {
  any Player.reached returned reached { reached.has_acknowledged }
}

fn wait_for_acknowledgment() fails PlayerError { wait_for(reached => reached.has_acknowledged) }

// Waits until the milestone that `last` picks has been reached, after the latest flush or a later
// one.
fn wait_while_running(last: pure fn(Milestones) -> Size?) fails PlayerError {
  asked = Player.reached()
  if asked.is_stopped { fail :stopped }
  wait_for(reached => reached.is_stopped or is_since(last(reached), asked.flushes))
  if not is_since(last(Player.reached()), asked.flushes) { fail :stopped }
}

fn is_since(reached: Size?, flushes: Size) -> Bool { reached is some(last) and last >= flushes }

fn wait_for(is_done: pure fn(Milestones) -> Bool) fails PlayerError {
  if not Player.progress_signal().wait_until(() => is_done(Player.reached())) { fail :canceled }
}
