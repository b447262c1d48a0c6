import sim
import system { FakeStdout }

test "only the last of the seeks is shown, and every buffer comes back" {
  sim.set_max_delay(0ms)
  var stdout = FakeStdout.new()
  code = with Console = edit stdout { main() }
  expect code == 0
  lines = stdout.out.utf8_lossy().lines()
  expect lines[4] == "paused, with 5 of 5 stages blocked"
  expect lines[6] == "  picture 50.12s to 50.16s, segment 50" and lines[7] == "resume"
  expect lines.has("stopped, with 0 buffers out of their pools")
}
