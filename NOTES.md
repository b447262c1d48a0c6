# Notes

## Rules that must always hold
1. Once my seek, or my drag's beginning or end, is acknowledged, I see and hear nothing from before it.
2. Playback resumes at the frame that contains the time I asked for, with both sound and picture ready. If my drag has left that picture on screen, a release goes on from the next one. From there, every frame comes once, in order, and correctly decoded.
3. When I scrub, my newest seek wins, and I don't wait for the older ones.
4. I can seek, drag, release, pause and stop even while every stage is blocked, and every buffer returns to its pool, whatever state the pipeline is stopped in.
5. However well or badly a file is interleaved, sound and picture never starve each other. Once playback is primed, a file in playing order never has one track wait while the other's later frames are fetched. The exception is a frame that takes longer to decode than all the other track's buffers, spare ones included, take to play. It's fetched early, even in a file in playing order, and the other track waits if two reads outlast those buffers too.
6. While I drag, pictures keep coming however fast I move, and wherever I rest, the screen ends on exactly the wanted picture, correctly decoded.
7. Letting go never makes me wait for the picture that I'm already looking at, or for decoding that I've just waited for, and every picture is still correct.
8. After I let go, sound and picture are in step.
9. With pacing, playback doesn't end before its last frame has had its time.

## Other rules
- A first frame that arrives "quickly" means that a seek never waits for work from before it, and decodes nothing before the nearest self-contained frame.
- The reader goes straight through any gap that the free and spare buffers can hold. So a seek in a badly interleaved file may take several reads, and more with larger queues.
- Priming takes `prime_frames` of each track, however long they last, so a seek in a slide show also waits for the next slide.
- A seek or a drag to a negative time, or past the end, fails with `:out_of_range` and changes nothing. A seek to the very end presents nothing.
- Reaching the end doesn't stop the pipeline, so the viewer can still seek back.
- If one track is shorter, the other plays on alone. Either may be empty.
- A picture is presented before a sound that's due with it. Within a track, frames are stored in order of time, with no gaps.
- The first frames after a seek are presented whole, though they may start before the requested time.
- A frame that's more than `max_lateness` late sets the clock back, and isn't dropped.
- The position stands still while playback is priming, and after a stop it stays where playback or a drag had got to. It never passes a frame that's still to be presented, or the end.
- Opening counts as a seek to 0s, numbered 0. A stop takes a number too, so the status's `segment` is then one more than the last seek's.
- After a stop, or once `run` has returned, seek, drag, release, pause, resume and the two waits fail with `:stopped`. To play again, open a new pipeline.
- A wait that has begun succeeds once its arrival or end comes, even if another caller seeks, drags or stops before it wakes.
- Any command whose wait for acknowledgment is canceled fails with `:canceled`, but still takes effect.
- If several callers give commands at once, one may also wait for the others' acknowledgments. A move of a drag never does.
- A failure of `present` ends `run`, unless a command had just canceled its waits. Then it counts as `:interrupted`.

### Dragging
- "On screen" is the picture that this drag last presented. It's never presented twice running, though a seek that ends the drag presents its picture even if that's on screen.
- A stand-in has to be strictly nearer to the wanted picture than the one on screen is, counting pictures. Nothing is presented but stand-ins and wanted pictures.
- One picture is under way at a time, from when it's chosen until the output has presented it, and the moves made meanwhile collapse into the newest.
- An exact picture that's under way, and that the output doesn't hold, is given up for a move that calls for a stand-in, or whose picture the decoder has yet to pass on its way there. Any other move waits for it, even one back to the picture on screen.
- From rest, moving forward never decodes the picture on screen again, or any before it.
- Waiting for arrival returns once the wanted picture is on screen and no other is under way, or at once if there are no pictures. If the drag ends first, it waits for that release or seek to arrive.
- A stop during a drag counts as neither an arrival nor the end.

### Releasing
- With no drag, a release changes nothing, and returns the current number once that's acknowledged.
- If the last picture that the decoder was given is the first one that the release has to present, it isn't decoded again, even if the release interrupts it at the output.
- If the output holds one of the drag's pictures, what's on screen is settled by `present`'s answer. Until then a release that may keep its picture gives the video decoder nothing, and hasn't arrived or reached the end.
- A release that keeps its picture counts the pictures for priming from the next one.
- If it leaves nothing to play, the position runs on to the end unless playback is paused. It starts from the release, or from the output's answer if that was awaited.
