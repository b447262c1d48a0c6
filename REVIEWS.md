# Reviews

## 2027-01-08, of fa5d99c

### Bugs
**1. A release decodes the picture on screen again, and all before it, though the decoder never left it.**

Input: `Clip { length: 120s, key_interval: 250 }`, with `Options { read_time: 40ms, video_decode_time: 5ms }`, and an output that presents at once. The pointer slips back one picture and returns as the viewer lets go:

```stet
_ = drag(9_600ms)
wait_for_arrival()  // Picture 240 is on screen.
_ = drag(9_560ms)
_ = tasks.sleep(16ms)
_ = drag(9_600ms)
_ = tasks.sleep(16ms)
_ = release()
wait_for_arrival()
```

Right answer: only pictures 241 and 242 are decoded for priming, and the release arrives in 50 ms, as it does without the slip. The slip's read hadn't finished, so the decoder got no packet after 240, which a trace in a copy confirmed. NOTES.md says "Going on decodes neither that picture nor any before it, unless the decoder has left it for another", and rule 10 and the ticket rule the wait out too. Open question 2 doesn't cover this, since here the decoder needs none of those pictures.

What it did: it decoded pictures 0 to 242, and arrived after 1.275 s of silence in simulated time, or 1.30 s on real threads. That's the hang that the ticket was about. The frames that followed were right. A slip to 9 s or 60.5 s does the same, and so does one with 5 ms reads if the release comes before the read ends.

### For the owner to decide
NOTES.md or README.md names each of these gaps, and each could hurt a viewer. The first two start at rest on picture 240 of the same clip, with 5 ms reads and picture decodes, where a plain release takes 15 ms.

1. **Letting go while still moving (open question 1).** Nudge to 9.64 s and release within 4 ms: it takes 1.22 s, though picture 241 is one decode away. Release after 6 ms, and it takes 15 ms. With an output that waits 16 ms for a refresh, a release after 10 ms interrupts picture 241, which is already decoded, and takes 1.24 s. Presenting that picture is right, but should it be decoded again from picture 0?
2. **Moving away and back (open question 2).** Move to 9.56 s for 16 ms, move back, and release 16 ms later: it takes 1.19 s. Nudge to 9.64 s and back, and release before 241 is presented: it takes 1.22 s, though the decoder has only gone on to the very picture that's needed next.
3. **Slow reads in a badly interleaved file.** With 200 ms reads and the default queues, 40 s of that clip stalled for 1.16 s in all with the sound stored 5 s late, and 0.58 s at 10 s. It didn't stall at 3 s or less, or with 100 ms reads at those two. README.md only promises no late frame if the primed frames outlast the reads, but rule 5 has no such limit.
4. **A release reads through a gap, as a seek does.** With 100 ms reads, it takes 500 ms with the sound stored 3 s late, and 200 ms with it an hour late. That rule was settled for seeks, before rule 10.

### Tried, with nothing wrong
- A separate program that added the package as README.md says, and ran 3,248 random files on real threads, against its own model. They had uneven frames, sound that isn't self-contained, short or empty tracks and tiny pools. One caller sought, dragged and let go while another paused, and the output was slow or refused frames. No frame was stale, wrong, missing or repeated, and no buffer was lost.
- 3,000 random files in simulated time, released while playing or paused, and then paused and resumed. Every frame came exactly at its time, and the position was right.
- A still picture that lasts `forever`, drags to the very end, sound stored up to an hour early or late, and the demo.

### What's called proved
All 279 claims still proved in copies where a release or a drag command ended a pause, and where the clock ran at double speed. tests/release.tests caught the first and the last, and I didn't run tests on the other. Bug 1 also meets the claim about where a release starts the decoder. README.md is corrected for these.

## 2027-01-08, of 2e0b6d1
The code is the same as above, so that bug and those questions still stand. That review was mostly about letting go. This one is about plain playback, `run` and what `present` may do.

### Bugs
**1. In a perfectly interleaved file, the sound keeps stalling while the reader fetches pictures that aren't due for 15 s.**

Input: a slide show, played from start to end with no commands, to an output that presents at once. Every option but the read time is the default.

```stet
media = Clip { length: 120s, video_frame: 1s, audio_frame: 10ms }.media()
with Player = open(media, Options { read_time: 100ms }) { run(present, wait_for_end) }
```

Right answer: no frame is late. The packets are stored in the order that they're played, and each 100 ms read brings over 600 ms of them. SPEC.md and rule 5 say that the tracks don't starve each other. The same sound without the slides never stalls, and nor does this file with `spare_packets: 100000`, which makes no jumps.

What it did: playback stalled 17 times, for up to 100 ms each and 1.7 s in all, both in simulated time and on real threads. The first gap is at 3 s. A trace in a copy showed the reader off at picture 21 then, with ten picture packets queued and none for the sound. It jumped 85 times.

Other perfectly interleaved clips do the same. These times are simulated, and real threads gave much the same for the last three:

| Length | Pictures | Sounds | Reads | Stalled in all | With `packets: 4, frames: 4` |
|-|-|-|-|-|-|
| 120 s | 1 s | 10 ms | 200 ms | 18.3 s | 37.9 s |
| 120 s | 1 s | 20 ms | 200 ms | 0.48 s | 0 s |
| 120 s | 1 s | 20 ms | 300 ms | 4.7 s | 0 s |
| 20 s | 40 ms | 1 ms | 30 ms | 8.4 s | 0 s |

So three of them play cleanly with fewer buffers than the default. README.md's promise about late frames doesn't reach these cases, since their primed frames don't outlast a read. But unlike the owner's item 3 above, nothing in these files calls for a jump. It's what 1522fbb reported as a bug, and that commit's test only has 50 ms reads.

### For the owner to decide
NOTES.md or README.md allows each of these, and each could hurt a user.

1. **A pause from inside `present` can stick on one picture.** The output draws picture 3, and then calls `pause()` and passes its failure on, as plain Stet does. That fails with `:canceled`, which counts as `:interrupted`. So each resume presents picture 3 again and pauses again, with no error. README.md doesn't warn of this.
2. **The end comes as the last frame starts.** With three silent 10 s slides, a paused seek to 21 s makes `wait_for_end` return, and the phase is `:ended` at 21 s of 30 s. A program shaped like README.md's example would quit there, and in plain playback would give the last slide no time.
3. **Playback can stutter just after a seek.** In `Clip { length: 4s }` with 100 ms reads, a seek to 800 ms plays 40 ms and then stalls for 60 ms, or 160 ms with 200 ms reads. Should priming also wait for the next read?
4. **An output that refuses without waiting takes a whole CPU.** If `present` returns `:interrupted` at once, as for a device that isn't ready, it's offered the same frame 600,000 times a second. Stopping still works.

### Tried, with nothing wrong
- 4,000 random clips on real threads, with commands from inside `present` and from three callers at once, commands whose waits were canceled, outputs that failed, and deadlines on `run`. Nothing hung or panicked, no frame was stale, wrong or out of order, and every buffer came back.
- 396 paused seeks in simulated time, over 11 interleavings, with slow reads, splits and decodes. None took over 1.6 s, with up to 250 pictures to decode or 100 ms reads.
- Pictures at 25, 60 and 120 a second, stored in turn with the sound, in runs of 1 s or 4 s, or wholly apart. With sounds of about 20 ms and reads of up to 30 ms, no frame was over 1 ms late.
- One CPU, a caller that polls `status` or `resume` without waiting, and 33 MB pictures. No frame was over 8 ms late. A paused pipeline uses next to no CPU.
- A 24-hour film with its sound stored last, which opened at once and took 1,000 drags and releases in 0.65 s. With short clips, memory stayed under 14 MB over 900,000 frames, and over 5,000 pipelines in a row.
- A second `run`, whose wait fails with `:stopped`, and a `run` inside another, which doesn't compile.
