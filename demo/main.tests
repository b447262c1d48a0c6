import sim
import system { FakeStdout }

test "only the last of the seeks is shown, and every buffer comes back" {
  sim.set_max_delay(0ms)
  var stdout = FakeStdout.new()
  code = with Console = edit stdout { main() }
  expect code == 0
  lines = stdout.out.utf8_lossy().lines()
  expect lines[4] == "paused, with 5 of 5 stages blocked"
  expect lines[6] == "  picture 50.12s to 50.16s, segment 50" and lines[7] == "resume"
  expect lines.has("stopped, with 0 buffers out of their pools")
}

test "the picture keeps moving during the drag, and playback goes on from its release" {
  sim.set_max_delay(0ms)
  var stdout = FakeStdout.new()
  _ = with Console = edit stdout { main() }
  lines = stdout.out.utf8_lossy().lines()
  expect lines.count(line => line.ends_with("segment 51")) >= 15

  nudge = lines.find("nudge one picture forward") else panic("the demo nudges")
  expect lines[nudge - 1..nudge + 5] == [
    "  picture 20.12s to 20.16s, segment 51",
    "nudge one picture forward",
    "  picture 20.16s to 20.2s, segment 51",
    "release, and play on from the next picture",
    "  picture 20.2s to 20.24s, segment 52",
    "  picture 20.24s to 20.28s, segment 52",
  ]
}
