# playback
This package is the core of a media player that stays responsive. A viewer can seek, drag, pause and stop even while every queue is full, and sees nothing stale afterward. The file and the codec are simulated, but the threads, queues and buffers are real. You supply one function, `present`, which shows each frame.

    reader -> splitter -> video decoder -> presenter -> your `present`
                       -> audio decoder ->

## Playing and seeking
Add the package with `stet add PATH media/playback`. Then write `trusted` at the end of its line in your package.stet, since only a trusted package may start threads.

This program opens a one-minute clip, shows its first picture, seeks to just before the end and plays the rest.

```stet
import media/playback { Clip, Frame, Outcome, Player }

fn present(frame: Frame, _bytes: [u8]) -> Outcome {
  Console.print("segment {frame.segment}: {frame.track} from {frame.start} to {frame.end}")
  :presented
}

fn main() {
  with Player = playback.open(Clip { length: 60s }.media()) {
    playback.pause()  // Playback starts paused, so only the first picture is presented.
    playback.run(present, () => {
      playback.wait_for_arrival()
      _ = playback.seek(59_950ms)
      playback.resume()
      playback.wait_for_end()
    })
  }
}
```

It prints this:

```text
segment 0: video from 0s to 40ms
segment 1: video from 59.92s to 59.96s
segment 1: audio from 59.94s to 59.96s
segment 1: video from 59.96s to 60s
segment 1: audio from 59.96s to 59.98s
segment 1: audio from 59.98s to 60s
```

Each seek starts a new *segment*, and every frame carries its segment's number. When `seek` returns, the seek is *acknowledged*, which means that no frame of an earlier segment will be presented. The pipeline then *primes* itself by decoding a few frames of each track, and goes on from the frames that contain the requested time. The seek has *arrived* once it's primed and its picture is on screen.

| Call | What it does |
|-|-|
| `Media.new(packets)` | It makes a simulated file from your own packets, in any interleaving. |
| `Clip { … }.media()` | It makes a simulated file with a steady frame rate. |
| `open(media, options)` | It allocates every buffer. core/options.stet lists the sizes, the pacing and how long each stage's work takes. |
| `run(present, control)` | It plays while `control` runs, and then stops and returns `control`'s result. Call it from `main`'s own task. Commands that you give before it take effect when it starts. |
| `seek(time)` | It returns the new segment's number once the seek is acknowledged, without waiting for the new frames. |
| `drag(time)`, `release()` | They keep the picture moving while the viewer drags, and then play on from where they let go. |
| `pause()`, `resume()` | They hold playback and let it go on. A seek while paused shows its picture, plays no sound and stays paused. |
| `stop()` | It ends playback for good. |
| `wait_for_arrival()` | It waits for the newest seek or release to arrive, or for a drag to rest on its picture. |
| `wait_for_end()` | It waits for the end of playback. |
| `status()` | It gives the phase, the position, the blocked stages and the number of buffers that are out of their pools. |

Playback is *paced* by default, so each frame waits for its time. The end then comes once every frame has been presented and the position has reached the end of the media. Until then the phase is `:playing` or `:paused`, and a pause puts the end off. A seek to the very end reaches it at once, even while paused. Without pacing, the end comes with the last frame.

demo/main.stet is a longer example, which scrubs and drags through a badly interleaved clip. Build it with `stet build demo/main.stet -o tmp/demo`, and run tmp/demo.

## Writing `present`
`present` runs on the presenter's thread. It returns `:presented` if it presented the frame, and `:interrupted` if it didn't.

- It may wait, as it would for a full sound card. A seek, a stop, or a drag's beginning or end cancels its waits, and is acknowledged when `present` returns. Code that blocks without waiting delays that for as long as it blocks.
- A pause cancels its waits too, except while `present` holds the picture that a seek lands on, or one of a drag's pictures. Those are shown even while paused, so the pause returns at once.
- An output that isn't ready may return `:interrupted` at once. If no command canceled its waits, the frame is offered again 1 ms later, and no command waits for that.
- A seek or a pause from inside `present` can fail with `:canceled`, and still takes effect. The output should ignore that failure and say what it presented. If it passes a pause's failure on, the frame counts as interrupted, and the output gets the same picture at every resume.

## Dragging and letting go
Each seek cancels the last, so seeking for every move of the pointer freezes the screen. Call `drag` for those moves instead, and `release` when the viewer lets go.

The first call of `drag` starts a segment, and is acknowledged as a seek is. Later calls only move the drag, and return the same number at once.

- A drag presents only pictures, each as soon as it's decoded. Wherever the viewer rests, it ends on the picture at that time, or on the last one if the pictures have ended.
- Most pictures can only be decoded by going on from a *self-contained* one, which takes time. So the nearest self-contained picture at or before the wanted one comes first, as a *stand-in*, if the drag has shown nothing yet or that's nearer than the picture on screen. No move cancels a stand-in, which keeps pictures coming however fast the moves are.
- A move never cancels the waits in `present`. Pause and resume only settle whether playback is paused after the drag.
- The status has the phase `:dragging`, with the newest time as its position. A drag never counts as reaching the end.

`release` starts the next segment at the drag's newest time, and returns its number once that's acknowledged. An ordinary seek ends a drag too.

- If the picture at that time is on screen, it isn't presented again. The sound starts at the frame that contains the time, and the next picture comes at its own time. Both tracks are primed first, while the position stands still, and the release has then arrived. While paused, such a release presents nothing.
- Any other release presents the frames that a seek to its time would.
- A release keeps what the drag has decoded. It only starts again from a self-contained picture if the decoder has gone elsewhere, or past the first picture that's needed.

NOTES.md has the finer rules.

## Slow reads
Slow reads can stall playback briefly just after it starts or seeks, and repeatedly in a badly interleaved file. With 200 ms reads, 16 ms pictures and the sound stored 7 s early, 30 s of playback lost 3.9 s. The exact loss depends on where playback starts and how long decoding takes.

## How it works
Each of the five stages has its own thread, and they're joined by bounded queues of pooled buffers.

- A seek *flushes* every queue at once, and signals each stage directly. Whatever a stage was holding comes back with an old count of flushes, and goes to its pool.
- Each track then restarts from its nearest self-contained frame. The frames before the requested time are decoded and not shown.
- When one track's full queue would starve the other, it borrows spare buffers. If those wouldn't be enough, the reader jumps ahead and comes back later, so memory stays fixed and no frame is dropped.

core/ is the whole pipeline as a plain value, with no threads, and core/pipeline.stet is the place to start reading. hub.stet puts it behind one lock, which only covers bookkeeping, and stages.stet has the threads' loop.

bench/main.stet plays a two-hour film of 540,000 frames without pacing or simulated delays. On a noisy four-core machine that took 3 to 9 s, and a seek reached its picture in a median of 0.2 to 0.4 ms.

## What's proved and what's only tested
The proofs are about the bookkeeping in core/ and hub.stet. They hold for any file, any options, and any order of commands and stages' steps. The threads' loop and `run` are only tested, so no rule is proved all the way to the screen. Below, a frame is *offered* when the bookkeeping hands it out for `present`.

The rules are numbered as in NOTES.md, which gives them in full.

| Rule | What's proved | What's only tested |
|-|-|-|
| 1. Nothing stale is presented. | No stale frame is offered. | The threads present only what's on offer. |
| 2. Playback resumes at the right frame. | The right frames are offered, in order. | They all come, with the right content. |
| 3. The newest seek wins. | It drops all that's queued for older ones. | It doesn't wait for their work. |
| 4. Commands always work, and buffers return. | Commands are accepted, and no buffer is lost. | Blocked threads wake and hand their buffers back. |
| 5. Neither track starves. | The queues can't deadlock, and reading follows rules that have exceptions. | Frames come on time. |
| 6. A drag keeps pictures coming. | It picks the right pictures, and only rests on the wanted one. | They come, with the right content. |
| 7. Letting go repeats no work. | The decoder goes on from where it was, if that's on the way. | The release is quick, and its pictures are right. |
| 8. The tracks are in step after letting go. | Frames are offered in order of time and, with pacing, wait for the position. | The position keeps to real time. |
| 9. The last frame has its time. | The end waits for the position. | The position keeps to real time, and the end does come. |

### The proofs, rule by rule
1. Only frames of the newest segment are offered, and no command counts as acknowledged while an older frame is on offer. `seek`, `release` and a `drag` that begins one only succeed once they've seen an acknowledgment.
2. After a seek, each track's next frame is the one that contains the requested time, and its decoder gets packets in order from the nearest self-contained frame. A release goes on from the next picture just if the drag leaves the one at its time on screen. Outside a drag, nothing is offered until both tracks are primed, and a track then moves on by one frame each time one is presented.
3. A seek empties every queue, replaces the older seek's time and sends a wake to every stage. Nothing from before a flush gets back into a queue.
4. A command is only refused if playback has stopped or its time is outside the media, whatever the stages are doing. Every buffer is in a pool, in a queue or in a stage's hands. After a stop no stage gets a job, and once they've handed back theirs, each pool has as many buffers as it was opened with.
5. Until playback stops, some stage has a job or is waiting for the clock, unless playback has ended, is paused and has arrived, or has a drag at rest. That rules out a deadlock, but not work that never gets anywhere. Two rules about reading are proved too:
   - While a decoder waits for a packet that's still to come, the reader or the splitter has work. The exception is when priming doesn't need that packet, and the other track has filled its own and the spare buffers with frames that play first.
   - The splitter doesn't go to a new block for a frame while the other track's next one is stored earlier and plays no later. The exceptions are the first block after a flush, and a frame that the code calls urgent. It's only tested that a frame is urgent just when priming needs it, or when it takes longer to decode than all the other track's buffers take to play.
6. A drag picks the stand-in if that's called for, and otherwise the wanted picture. No move replaces a stand-in, or a picture that the output holds. Once the moves stop, at most two pictures follow the one that's under way, and the drag only counts as arrived with the wanted one on screen.
7. A release that keeps the picture on screen never offers it again. If the last picture that the decoder was given is on the way to the first one that's needed, no earlier one is decoded. Each picture that the decoder is given is self-contained, follows the last one, or is marked as a repeat of it.
8. A release starts the sound at the frame that contains its time. Outside a drag, no frame is offered ahead of one that's due earlier in the other track. With pacing, none is offered before the position reaches its start.
9. The end is only reported once every frame has been presented and, with pacing, the position has reached the end of the media.

### Beyond those rules
- It's proved that a pause holds the position, and that while paused only the picture at a seek's or a release's time is offered, or a drag's pictures. It's only tested that a seek, a drag or a release leaves playback paused or playing as it was.
- It's proved that a refused frame isn't offered again within 1 ms, unless another has been refused since. It's only tested that it does come then.
- It's proved that starting a job, handing one back, giving a command and reading the status can't panic under the lock, with two exceptions. A count could overflow after 2^56 steps. And each job that's handed back is checked at run time against the one that its stage was given, where a mismatch is a panic.
- Building media, `open`, copying and decoding are only tested. So is the moment when each of the two waits returns.

The tests run the core against a plain model, with generated files, pool sizes, commands and orders of steps. Those in playback.tests and tests/ use the public calls in simulated time, some with several callers at once. The scripts in test/ run on real threads, and one of them runs the example above. `stet prove --list-claims` lists every claim.
