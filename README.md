# playback
A playback pipeline core that can seek, drag, pause and stop while every stage is blocked. Simulated reading, splitting, decoding and presentation run on five threads, joined by bounded queues of pooled buffers.

    reader -> splitter -> video decoder -> presenter -> your `present`
                       -> audio decoder ->

## Using it
Add it with `stet add PATH media/playback`. Then write `trusted` at the end of its line in your package.stet, since only a trusted package may start threads.

```stet
import media/playback { Clip, Frame, Outcome, Player }

fn present(frame: Frame, bytes: [u8]) -> Outcome {
  Console.print("{frame.track} at {frame.start}: {bytes.size} bytes")
  :presented
}

fn main() {
  with Player = playback.open(Clip { length: 60s }.media()) {
    playback.run(present, () => {
      _ = playback.seek(59_930ms)  // Nothing from before this is presented once it returns.
      playback.wait_for_end()
    })
  }
}
```

demo/main.stet pauses, scrubs and drags through a badly interleaved clip, and then lets go. Build it with `stet build demo/main.stet -o tmp/demo`, and run tmp/demo.

| Call | What it does |
|-|-|
| `Media.new(packets)`, `Clip { … }.media()` | Makes a simulated file, from your own packets in any interleaving, or at a steady frame rate. |
| `open(media, options)` | Allocates every buffer. core/options.stet lists the sizes, the pacing and how long each stage's work takes. |
| `run(present, control)` | Plays while `control` runs, then stops and returns its result. Call it from `main`'s own task. To start paused or at another time, give those commands first. |
| `seek(time)` | Returns the new segment's number once the seek is acknowledged, without waiting for the new frames. |
| `drag(time)`, `release()` | Keeps the picture moving while the viewer drags, and then plays on from where they let go. See below. |
| `pause()`, `resume()` | While paused, only the picture that a seek lands on is presented, or a drag's pictures. |
| `stop()` | Ends playback for good. |
| `wait_for_arrival()`, `wait_for_end()` | Waits for the newest seek or release to land or a drag to rest, or for the end. |
| `status()` | Gives the phase, the position, the blocked stages and the buffers that are out of their pools. |

`present` may wait, as for a full sound card. A seek, pause or stop cancels its waits, and is acknowledged when it returns. So is a drag's beginning or end. If it didn't present the frame, it should return `:interrupted`. Code that blocks without waiting delays the acknowledgment for as long as it blocks.

An output that isn't ready may also return `:interrupted` at once. If no command canceled its waits, the frame is offered again 1 ms later, and no command waits for that.

With pacing, the end comes once every frame has been presented and the position has reached the end of the media, so the last frame has its time. Until then the phase is `:playing` or `:paused`, and a pause puts the end off. A seek to the very end reaches it at once, even while paused. Without pacing, the end comes with the last frame.

## Dragging
Each seek cancels the last, so seeking for every move of the pointer freezes the screen. Call `drag` for those instead, and `release` when the viewer lets go.

```stet
_ = playback.drag(5_300ms)   // Begins the drag. Nothing from before it is presented once it returns.
_ = playback.drag(20s)       // Moves it, and returns the same number at once.
playback.wait_for_arrival()  // The picture at 20s is on screen to stay.
_ = playback.release()       // Plays on from 20s, without presenting that picture again.
```

- A drag presents only pictures, each as soon as it's decoded, and they all carry its segment number. Wherever the viewer rests, it ends on the picture at that time, or on the last one if the pictures have ended.
- That picture may take many decodes. So the nearest self-contained one at or before it comes first, as a stand-in, if nothing is on screen yet or it's nearer than what is. No move cancels a stand-in, which keeps pictures coming however fast the moves are. Moves made meanwhile collapse into the newest.
- A small move forward goes on decoding from the picture on screen. A move back decodes from a self-contained picture again.
- A move never cancels the waits in `present`, and nor does a pause during a drag. Pause and resume only settle whether playback is paused after the release.
- `status()` gives the phase `:dragging`, with the newest time as its position. A drag never counts as reaching the end, and an ordinary seek ends it too.

## Letting go
`release` starts the next segment at the drag's newest time, and returns its number once that's acknowledged.

- If the picture at that time is on screen, it stays there and isn't presented again. The sound starts at the frame that contains the time, and the next picture comes at its own time. So the new segment may begin with a sound, or have no picture at all.
- Both tracks are primed first, while the position stands still, and the release has then arrived. While paused, it presents nothing and stays paused.
- If the viewer lets go before the drag has shown that picture, the release presents it, and its frames are those of a seek. So are they where there are no pictures, or they have ended.
- A release keeps what the drag has decoded, whether or not the viewer had come to rest. It only starts again from a self-contained picture if the decoder has gone elsewhere, or past the first picture that's needed.
- If `present` is holding a picture, its answer settles which one is on screen, and the video decoder waits for that. A picture that it didn't present isn't decoded again if it's the one that's needed.

NOTES.md has the exact rules for dragging and letting go.

## How it works
- **Flushing.** A seek empties every queue at once, starts a new numbered segment and signals each stage directly. Whatever a stage was holding comes back with an old number, and goes to its pool.
- **Restarting.** Each track restarts from its nearest self-contained frame. Frames before the target are decoded and not shown, and playback resumes when both tracks have `prime_frames` ready.
- **Borrowing.** When one track's full queue would starve the other, it borrows spare buffers. If those wouldn't be enough, the reader jumps ahead and comes back later, so memory stays fixed and no frame is dropped. It doesn't put that jump off to read frames that are needed later.
- **Keeping to the file's order.** The reader only jumps over a frame for one that plays sooner or is *urgent*: priming needs it, or it takes longer to decode than all the other track's buffers take to play. So unless decoding is that slow, a file in playing order is read straight on once it's primed, whatever its frame rates.
- **Dragging.** One picture is under way at a time, and the decoder stops there. To reach one that isn't on the decoder's way, the queues are flushed as for a seek, but the segment stays the same and the output is left alone.
- **Letting go.** The queues are flushed as for a seek, but the video decoder remembers its last picture, so its packets start again from the next one. If that last picture is the one to present, the decoder just fills a frame with it again.

core/ is the whole pipeline as a plain value, with no threads. hub.stet puts it behind one lock, which only covers bookkeeping, and stages.stet has the threads' loop.

bench/main.stet plays a two-hour film of 540,000 frames without pacing or simulated delays. On a noisy four-core machine that took 3 to 9 s, and a seek reached its picture in a median of 0.2 to 0.4 ms.

## What's proved
These hold for any file and options, and any order of commands and stages' steps. They're about the bookkeeping in core/ and hub.stet. The threads' loop in stages.stet, and `run`, are only tested. So are two things that several rules rely on:
- **Staying paused.** The rules about "while paused" are proved, but not that a seek, a drag or a release leaves playback paused or playing as it was.
- **The clock's speed.** Frames are proved to wait for the position, but not that the position keeps to real time.

Below, a frame is *offered* when it's handed out for `present`. A track is *primed* once `prime_frames` of its frames are decoded, or all that it has left. It's *starving* when its packet queue is under a quarter full, with more to come and room for them. A *flush* empties queues.

**Seeking and pausing**
- A seek inside the media is never refused until playback stops. It empties every queue and starts a new segment, and nothing from before a flush gets back into a queue.
- Only frames of the newest segment are offered for presentation. A seek, a stop, or a drag's beginning or end doesn't count as acknowledged while an older frame is on offer, and a pause doesn't while anything but a drag's picture or the one at the target is.
- `seek`, `pause`, `stop`, `release` and a `drag` that begins one only succeed once they've given their command and then seen an acknowledgment.
- After a seek, each decoder gets its packets in order, starting at the last self-contained frame at or before the requested time. The reader and the splitter are told the right place in the file for each.
- After a seek, each track's next frame is the one that contains the requested time, and until the next seek, drag or stop a track only moves on when a frame is presented, by one frame. It's offered with the times that the index has for it, in the buffer that the decoder was given for it.
- Outside a drag, nothing is offered until both tracks are primed. No sound is offered while paused.
- A seek leaves the position standing at its time, and a pause or a stop leaves it standing where it was. Once a seek's segment has presented a frame, its clock is only stopped while playback is paused.

**Dragging**
- A drag command is refused just when a seek would be, and then changes nothing. The first starts a new segment with empty queues. Later ones keep its number, and need no acknowledgment.
- A drag offers only the picture that's under way, and can do so as soon as it's decoded and the output is free, unless the output has just refused it. That's never the picture on screen. When it's chosen, it's the stand-in if that's called for, and otherwise the wanted picture.
- No move replaces a stand-in, or a picture that the output holds. An exact picture always gives way to a stand-in that's called for, and otherwise only to an earlier picture that the decoder has yet to pass, with no flush of the packets.
- A drag only counts as arrived with the wanted picture on screen and none under way. Once the moves stop, at most two pictures follow the one that's under way.
- No sound is decoded. Each flush starts the video decoder at a self-contained picture, and it gets no packet from before the nearest one. While a later picture is under way, it gets neither the picture on screen nor any before it.
- The position is the newest time, and a drag never counts as the end.

**Letting go**
- A release starts the next segment at the drag's newest time, with empty queues, and its sound at the frame that contains that time. With no drag it changes nothing.
- If the drag leaves the picture at that time on screen, the release goes on from the next one. Otherwise it leaves the next frames as a seek does. If `present` still holds a picture, its answer settles which, and until then a release that might go on hasn't arrived or ended, and gives the video decoder nothing.
- When it goes on, it never offers that picture or an earlier one, and offers nothing while paused or before both tracks are primed. It leaves the position standing at its time while they're priming.
- The video decoder's packets start no earlier than the nearest self-contained picture to the first one that's to be presented. If the last picture that it was given is on the way from there, they start after that one, or with a repeat of it if it's the one to present. After a rest, they start just after the picture on screen.
- Whatever the commands, each picture that the decoder is given is self-contained, follows the last one that it was given, or is marked as a repeat of that one.
- Outside a drag, no frame is offered ahead of one that's due earlier in the other track. With pacing, none is offered before the position reaches its start.

**The end**
- The end is only reported, to the status or to a waiting caller, once every frame has been presented and, with pacing, the clock has reached the end of the media. Only a flush undoes it.

**Starving and waiting**
- While a decoder waits for a packet that's still to come, the reader or the splitter has a job or can start one, unless priming doesn't need that packet and the other track has filled its own and the spare buffers with frames that play first. Space is only borrowed for the sake of a track that's starving.
- Apart from the first block after a flush, the splitter never goes to a new block for a frame while the other track's next one is stored earlier and plays no later, unless that frame is urgent. That a frame only counts as urgent for the two reasons above is only tested.
- While a track is starving, and apart from the first block after a seek, the splitter only goes to a new block for the other track if that track's frame starts no later, or if reading on reaches the starving track with the buffers that are free. How long that takes is only tested.
- Until playback stops, some stage has a job, or is waiting for a frame's time or the end's, unless it has reached the end, is paused and its seek has landed, or has a drag at rest. That rules out a deadlock among the queues, but not work that never gets anywhere.
- If the output refuses a frame while no command is waiting for it, that frame isn't offered again within 1 ms, unless another has been refused since. That it does come then is only tested.
- No change leaves a stage marked as blocked when it has a job, and a wake is sent to each stage that it unblocks. One is also sent to every stage at a seek, pause or stop and at each flush of a drag's packets, to the reader at a jump, and to callers when what they can wait for changes. That a wake arrives is only tested.

**Buffers**
- Every buffer is in a pool, in a queue or in a stage's hands, and `buffers_out` counts the last two. The compiler also refuses a stage that drops or copies a buffer.
- After a stop, the queues stay empty and no stage gets a job. Once the stages have handed back theirs, each pool, the spare one included, has as many buffers as it was opened with. Packet buffers are all alike, so a queue may repay a different one from the one it borrowed.

**Panics**
- Starting a job, handing one back, giving a command and reading the status can't panic under the lock, so "frames are out of order" can't happen. There are two exceptions: the check below, and a count that overflows after 2^56 flushes. This doesn't cover building media, `open`, or the copying and decoding that's done outside the lock.

## What's checked at run time
Each job that's handed back is checked against the numbers and segments of the one that its stage was given. A mismatch is a panic.

## What's only tested
- That playback always gets to the end, with the right content in every frame, and that the index matches the packets that it was built from. The core runs against a plain model, with generated files, pool sizes, commands and orders of steps.
- That a drag's pictures do come, with the right content, and how soon. The same model has the rules for dragging, tests/drag.tests has two viewers dragging at once, and test/drag.stet drags on real threads.
- That the pictures after a release have the right content, that a repeat takes no decoding time, and how soon a release arrives. tests/release.tests has those cases, and the model and test/drag.stet let go at random.
- What the threads do: that a wake reaches its stage and cuts its work short, that `present` is only called while its frame is on offer, that a frame which a pause interrupts is presented once, that a move returns at once and cancels no wait, and that every job is handed back however `run` ends. Simulations vary the order of threads, with two viewers scrubbing or pausing at once, and test/scrub.stet scrubs on real ones. test/busy.stet has a caller that never waits.
- When `wait_for_arrival` and `wait_for_end` return. tests/ending.tests times the end from any place in generated files.
- That frames come at their real times, that no frame is late if the primed frames outlast the reads in between, that a file in playing order is read straight on with no frame late, how soon a seek lands, and the rest of the status.
