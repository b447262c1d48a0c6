// Letting go of a drag, as a caller sees it.

import playback { Player }
import playback { open, pause, release, resume, run, status }
import playback { wait_for_arrival }
import tasks
import ./viewer { Recording, Screen, film, record, rest_at, shown_in }

with Screen = Recording {}

test "a paused release presents nothing, and a resume goes on with the next picture" {
  with Player = open(film()) {
    pause()
    run(record, () => {
      wait_for_arrival()
      expect rest_at(5_300ms) == [100, 132]
      expect (status().phase, status().position, status().segment) == (:dragging, 5_300ms, 1)

      expect release() == 2
      wait_for_arrival()
      _ = tasks.sleep(each(0s, 1s))
      expect shown_in(2) == []
      expect (status().phase, status().position, status().segment) == (:paused, 5_300ms, 2)

      resume()
      _ = tasks.sleep(1s)
      expect shown_in(2)[..3] == ["audio 265", "video 133", "audio 266"]
    })
  }
}
