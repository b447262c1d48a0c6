# Reviews

## 2027-01-08, of fa5d99c

### Bugs
**1. A release decodes the picture on screen again, and all before it, though the decoder never left it.**

Input: `Clip { length: 120s, key_interval: 250 }`, with `Options { read_time: 40ms, video_decode_time: 5ms }`, and an output that presents at once. The pointer slips back one picture and returns as the viewer lets go:

```stet
_ = drag(9_600ms)
wait_for_arrival()  // Picture 240 is on screen.
_ = drag(9_560ms)
_ = tasks.sleep(16ms)
_ = drag(9_600ms)
_ = tasks.sleep(16ms)
_ = release()
wait_for_arrival()
```

Right answer: only pictures 241 and 242 are decoded for priming, and the release arrives in 50 ms, as it does without the slip. The slip's read hadn't finished, so the decoder got no packet after 240, which a trace in a copy confirmed. NOTES.md says "Going on decodes neither that picture nor any before it, unless the decoder has left it for another", and rule 10 and the ticket rule the wait out too. Open question 2 doesn't cover this, since here the decoder needs none of those pictures.

What it did: it decoded pictures 0 to 242, and arrived after 1.275 s of silence in simulated time, or 1.30 s on real threads. That's the hang that the ticket was about. The frames that followed were right. A slip to 9 s or 60.5 s does the same, and so does one with 5 ms reads if the release comes before the read ends.

### For the owner to decide
NOTES.md or README.md names each of these gaps, and each could hurt a viewer. The first two start at rest on picture 240 of the same clip, with 5 ms reads and picture decodes, where a plain release takes 15 ms.

1. **Letting go while still moving (open question 1).** Nudge to 9.64 s and release within 4 ms: it takes 1.22 s, though picture 241 is one decode away. Release after 6 ms, and it takes 15 ms. With an output that waits 16 ms for a refresh, a release after 10 ms interrupts picture 241, which is already decoded, and takes 1.24 s. Presenting that picture is right, but should it be decoded again from picture 0?
2. **Moving away and back (open question 2).** Move to 9.56 s for 16 ms, move back, and release 16 ms later: it takes 1.19 s. Nudge to 9.64 s and back, and release before 241 is presented: it takes 1.22 s, though the decoder has only gone on to the very picture that's needed next.
3. **Slow reads in a badly interleaved file.** With 200 ms reads and the default queues, 40 s of that clip stalled for 1.16 s in all with the sound stored 5 s late, and 0.58 s at 10 s. It didn't stall at 3 s or less, or with 100 ms reads at those two. README.md only promises no late frame if the primed frames outlast the reads, but rule 5 has no such limit.
4. **A release reads through a gap, as a seek does.** With 100 ms reads, it takes 500 ms with the sound stored 3 s late, and 200 ms with it an hour late. That rule was settled for seeks, before rule 10.

### Tried, with nothing wrong
- A separate program that added the package as README.md says, and ran 3,248 random files on real threads, against its own model. They had uneven frames, sound that isn't self-contained, short or empty tracks and tiny pools. One caller sought, dragged and let go while another paused, and the output was slow or refused frames. No frame was stale, wrong, missing or repeated, and no buffer was lost.
- 3,000 random files in simulated time, released while playing or paused, and then paused and resumed. Every frame came exactly at its time, and the position was right.
- A still picture that lasts `forever`, drags to the very end, sound stored up to an hour early or late, and the demo.

### What's called proved
All 279 claims still proved in copies where a release or a drag command ended a pause, and where the clock ran at double speed. tests/release.tests caught the first and the last, and I didn't run tests on the other. Bug 1 also meets the claim about where a release starts the decoder. README.md is corrected for these.
