# Notes

## Rules that must always hold
1. Once my seek, or my drag's beginning or end, is acknowledged, I see and hear nothing from before it.
2. Playback resumes at the frame that contains the time I asked for, with both sound and picture ready. If my drag has left that picture on screen, a release goes on from the next one. From there, every frame comes once, in order, and correctly decoded.
3. When I scrub, my newest seek wins, and I don't wait for the older ones.
4. I can seek, drag, release, pause and stop even while every stage is blocked, and every buffer returns to its pool, whatever state the pipeline is stopped in.
5. However well or badly a file is interleaved, sound and picture never starve each other. Once playback is primed, a file in playing order never has one track wait while the other's later frames are fetched. The exception is a frame that takes longer to decode than all the other track's buffers, spare ones included, take to play. It's fetched early, even in a file in playing order, and the other track waits if two reads outlast those buffers too.
6. While I drag, pictures keep coming however fast I move, and wherever I rest, the screen ends on exactly the wanted picture, correctly decoded.
7. Letting go never makes me wait for the picture that I'm already looking at, or for decoding that I've just waited for, and every picture is still correct.
8. After I let go, sound and picture are in step.
9. With pacing, playback doesn't end before its last frame has had its time.

## Other rules
- A first frame that arrives "quickly" means that a seek never waits for work from before it, and decodes nothing before the nearest self-contained frame.
- A seek while paused shows the picture at the new position, plays no sound, and stays paused.
- The reader goes straight through any gap that the free and spare buffers can hold. So a seek in a badly interleaved file may take several reads, and more with larger queues.
- Priming takes `prime_frames` of each track, however long they last, so a seek in a slide show also waits for the next slide.
- A seek to a negative time, or past the end, fails with `:out_of_range` and changes nothing. A seek to the very end presents nothing, and reaches the end at once, even while paused.
- With pacing, the end is reached once every frame has been presented and the position has reached the end of the media. Until then the phase is playing or paused. Without pacing, it's reached with the last frame.
- Reaching the end doesn't stop the pipeline, so the viewer can still seek back.
- If one track is shorter, the other plays on alone. Either may be empty.
- Frames are presented in order of time, a picture before a sound that's due with it. Frames are stored in that order within a track, with no gaps.
- The first frames after a seek are presented whole, though they may start before the requested time.
- No frame is dropped for being late. One that's more than `max_lateness` late sets the clock back.
- The position stands still while playback is priming or paused, and after a stop it stays where playback had got to. It never passes a frame that's still to be presented, or the end.
- Opening counts as a seek to 0s, numbered 0. Commands given before `run` take effect when it starts. A stop takes a number too, so the status's `segment` is then one more than the last seek's.
- After a stop, or once `run` has returned, seek, drag, release, pause, resume and the two waits fail with `:stopped`. To play again, open a new pipeline.
- A wait that has begun succeeds once its landing or end comes, even if another caller seeks, drags or stops before it wakes.
- A command whose wait for acknowledgment is canceled fails with `:canceled`, but still takes effect. That's also what a seek from inside `present` does.
- If several callers give commands at once, one may also wait for the others' acknowledgments.
- If the output refuses a frame when no command has canceled its waits, that frame is offered again 1 ms later, and no sooner, even in a drag. No command waits for that millisecond.
- A failure of `present` ends `run`, unless a command had just canceled its waits. Then it counts as `:interrupted`.

### Dragging
- The first drag command begins a drag. Like a seek, it takes the next segment number, which the drag's pictures carry, and returns it once acknowledged.
- Later ones only move the drag. A move cancels none of the output's waits, and returns the same number at once, even if another caller is still waiting for the beginning's acknowledgment.
- A release ends a drag. So does an ordinary seek, which presents its picture even if that's on screen.
- A drag command fails as a seek does, and then changes nothing.
- A drag shows only pictures, each as soon as it's decoded, without waiting for sound, priming or the clock.
- The wanted picture contains the newest time, or is the last one if the pictures have ended by then. Media without pictures shows nothing.
- "On screen" is the picture that this drag last presented. It's never presented twice running.
- The wanted picture's stand-in is the nearest self-contained picture at or before it. It comes first if nothing is on screen, or if it's strictly nearer to the wanted picture than the one on screen is, counting pictures. Otherwise the wanted picture comes directly.
- Nothing else is presented. One picture is under way at a time, from when it's chosen until the output has presented it, and the moves made meanwhile collapse into the newest.
- No move cancels a stand-in that's under way, or a picture that the output holds.
- An exact picture that's under way is given up for a move that calls for a stand-in, or whose picture the decoder has yet to pass on its way there. Any other move waits for it, even one back to the picture on screen.
- From rest, moving forward never decodes the picture on screen again, or any before it.
- Pause and resume during a drag leave its pictures alone, and only settle whether playback is paused afterward.
- During a drag the status's phase is `:dragging`, and its position is the newest time. A stop leaves the position there.
- Waiting for arrival returns once the wanted picture is on screen and no other is under way, or at once if there are no pictures. If the drag ends first, it waits for that release or seek to arrive.
- A drag never counts as reaching the end, and nor does a stop during one.

### Releasing
- A release takes the next segment number, which the frames that follow carry, and returns it once acknowledged. Its time is the drag's newest. With no drag, it changes nothing, and returns the current number once that's acknowledged.
- If the picture that contains its time is on screen, the pictures go on from the next one, or only sound is left if that was the last. Any other release presents the frames that a seek to its time would, its picture included.
- If the last picture that the decoder was given is the first one that the release has to present, or is on the way to it from its nearest self-contained one, neither it nor any earlier one is decoded again. That holds even if the release interrupts that picture at the output. Otherwise decoding starts at that self-contained picture.
- If the output holds one of the drag's pictures, what's on screen is settled by `present`'s answer. Until then no picture is decoded, and the release hasn't arrived or reached the end.
- The sound starts at the frame that contains the release's time.
- Both tracks are primed first, counting pictures from the next one, while the position stands at the release's time. That picture then comes at its own time.
- A release that goes on has arrived once it's primed. While paused, it presents nothing and stays paused.
- If it leaves nothing to play, the position runs on to the end unless playback is paused. It starts from the release, or from the output's answer if that was awaited.
