# Notes

## Open questions
- SPEC.md gives no number for "quickly". It's taken to mean that a seek never waits for work from before it, and decodes nothing before the nearest self-contained frame.
- SPEC.md doesn't say what a seek shows while playback is paused. Here it shows the picture at the new position, plays no sound, and stays paused.
- SPEC.md wants both borrowing and a quick first frame, which can conflict. Here the reader goes straight through any gap that the free and spare buffers can hold, so a seek in a badly interleaved file may take several reads, and more with larger queues. It could jump instead, which would land sooner and read parts of the file twice.
- SPEC.md doesn't say what "primed" takes. Here it's `prime_frames` of each track, however long they last, so a seek in a slide show also waits for the next slide. It could be a length of time instead.

## Rules that must always hold
1. Once my seek is acknowledged, I see and hear nothing from before it.
2. Playback resumes at the frame that contains the time I asked for, with both sound and picture ready. From there, every frame comes once, in order, and correctly decoded.
3. When I scrub, my newest seek wins, and I don't wait for the older ones.
4. Seek, pause and stop work even while every stage is blocked.
5. However badly a file is interleaved, sound and picture never starve each other.
6. Every buffer returns to its pool, whatever state the pipeline is stopped in.

## Other rules
- A seek to a negative time, or past the end, fails with `:out_of_range` and changes nothing. A seek to the very end is allowed, and presents nothing.
- Reaching the end doesn't stop the pipeline, so the viewer can still seek back.
- If one track is shorter, the other plays on alone. Either may be empty.
- Frames are presented in order of time, a picture before a sound that's due with it. Frames are stored in that order within a track, with no gaps.
- The first frames after a seek are presented whole, though they may start before the requested time.
- No frame is dropped for being late. One that's more than `max_lateness` late sets the clock back.
- The position stands still while playback is priming or paused, and after a stop it stays where playback had got to. It never passes a frame that's still to be presented, or the end.
- Opening counts as a seek to 0s, numbered 0. Commands given before `run` take effect when it starts. A stop takes a number too, so the status's `segment` is then one more than the last seek's.
- After a stop, or once `run` has returned, seek, pause, resume and the two waits fail with `:stopped`. To play again, open a new pipeline.
- A wait that has begun succeeds once its landing or end comes, even if another caller seeks or stops before it wakes.
- A command whose wait for acknowledgment is canceled fails with `:canceled`, but still takes effect. That's also what a seek from inside `present` does.
- If several callers give commands at once, one may also wait for the others' acknowledgments.
- A failure of `present` ends `run`, unless a command had just canceled its waits. Then it counts as `:interrupted`.
