# Notes

## Open questions
- SPEC.md gives no number for "quickly". It's taken to mean that a seek never waits for work from before it, and decodes nothing before the nearest self-contained frame.
- SPEC.md doesn't say what a seek shows while playback is paused. Here it shows the picture at the new position, plays no sound, and stays paused.

## Rules that must always hold
1. Once my seek is acknowledged, I see and hear nothing from before it.
2. Playback resumes at the frame that contains the time I asked for, with both sound and picture ready. From there, every frame comes once, in order, and correctly decoded.
3. When I scrub, my newest seek wins, and I don't wait for the older ones.
4. Seek, pause and stop work even while every stage is blocked.
5. However badly a file is interleaved, sound and picture never starve each other.
6. Every buffer returns to its pool, whatever state the pipeline is stopped in.
