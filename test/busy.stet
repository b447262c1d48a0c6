// A caller that never waits, as in a game's loop, mustn't hold playback up. Only real threads show
// that, since a simulation's clock stands still until every task waits.

import playback { Clip, Phase, Player }

// Polls without waiting.
fn spin_until(phase: Phase) {
  started = Clock.monotonic()
  while playback.status().phase != phase {
    if Clock.monotonic() - started > 20s { panic("playback is held up") }
  }
}

fn main() {
  with Player = playback.open(Clip { length: 100ms }.media()) {
    playback.run((_, _) => :presented, () => spin_until(:ended))
  }
}
