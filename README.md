# playback
A playback pipeline core that can seek, pause and stop while every stage is blocked. Simulated reading, splitting, decoding and presentation run on five threads, joined by bounded queues of pooled buffers.

    reader -> splitter -> video decoder -> presenter -> your `present`
                       -> audio decoder ->

## Using it
Add it with `stet add PATH media/playback`. Then write `trusted` at the end of its line in your package.stet, since only a trusted package may start threads.

```stet
import media/playback { Clip, Frame, Outcome, Player }

fn present(frame: Frame, bytes: [u8]) -> Outcome {
  Console.print("{frame.track} at {frame.start}: {bytes.size} bytes")
  :presented
}

fn main() {
  with Player = playback.open(Clip { length: 60s }.media()) {
    playback.run(present, () => {
      _ = playback.seek(59_930ms)  // Nothing from before this is presented once it returns.
      playback.wait_for_end()
    })
  }
}
```

demo/main.stet pauses and scrubs through a badly interleaved clip. Build it with `stet build demo/main.stet -o tmp/demo`, and run tmp/demo.

| Call | What it does |
|-|-|
| `Media.new(packets)`, `Clip { … }.media()` | Makes a simulated file, from your own packets in any interleaving, or at a steady frame rate. |
| `open(media, options)` | Allocates every buffer. core/options.stet lists the sizes, the pacing and how long each stage's work takes. |
| `run(present, control)` | Plays while `control` runs, then stops and returns its result. Call it from `main`'s own task. |
| `seek(time)` | Returns the new segment's number once the seek is acknowledged, without waiting for the new frames. |
| `pause()`, `resume()` | While paused, only the picture that a seek lands on is presented. |
| `stop()` | Ends playback for good. |
| `wait_for_arrival()`, `wait_for_end()` | Waits for the newest seek to land, or for the last frame. |
| `status()` | Gives the phase, the position, the blocked stages and the buffers that are out of their pools. |

`present` may wait, as for a full sound card. A seek, pause or stop cancels its waits, and is acknowledged when it returns. If it didn't present the frame, it should return `:interrupted`. Code that blocks without waiting delays the acknowledgment for as long as it blocks.

## How it works
- **Flushing.** A seek empties every queue at once, starts a new numbered segment and signals each stage directly. Whatever a stage was holding comes back with an old number, and goes to its pool.
- **Restarting.** Each track restarts from its nearest self-contained frame. Frames before the target are decoded and not shown, and playback resumes when both tracks have `prime_frames` ready.
- **Borrowing.** When one track's full queue would starve the other, it borrows spare buffers. If those wouldn't be enough, the reader jumps ahead and comes back later, so memory stays fixed and no frame is dropped.

core/ is the whole pipeline as a plain value, with no threads. hub.stet puts it behind one lock, which only covers bookkeeping, and stages.stet has the threads' loop.

bench/main.stet plays a two-hour film of 540,000 frames without pacing or simulated delays. On a noisy four-core machine that took 3 to 9 s, and a seek reached its picture in a median of 0.2 to 0.4 ms.

## What's proved
These are about core/, and about calls that return.
- A seek inside the media is never refused until playback stops. It empties every queue and starts a new segment, and nothing from before a flush gets back into a queue.
- Only frames of the newest segment are offered for presentation, and no seek counts as acknowledged while an older frame is on offer.
- After a seek, each track's next frame is the one that contains the requested time, and a track only moves on when a frame is presented, by one frame.
- Nothing is offered until both tracks are primed, and no sound is offered while paused.
- The index gives the nearest self-contained frame at or before any frame.
- Every buffer is in a pool, in a queue or in a stage's hands, and stopping empties the queues. The compiler also refuses a stage that drops or copies a buffer.
- Given the state of the queues, the splitter's rule never chooses to wait while a track is starving, and only borrows for a starving track.

That an offered buffer is the one for its frame is checked on every call.

## What's only tested
- That playback always gets to the end, with the right content in every frame, and that a stop brings every buffer home. The core runs against a plain model, with generated files, pool sizes, commands and orders of steps.
- All that involves threads: that commands wake blocked stages and wait for their acknowledgment, and that no wake is lost. Simulations vary the order of threads, with two viewers scrubbing at once, and test/scrub.stet scrubs on real ones.
- Pacing, and how soon a seek lands.
