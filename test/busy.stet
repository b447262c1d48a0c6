// A caller that never waits, as in a game's loop, mustn't hold playback up. Only real threads show
// that, since a simulation's clock stands still until every task waits.

import playback { Clip, Phase, Player }

const length = 60ms

type Command = nothing | seek | drag | release | pause | resume | stop

// Polls without waiting.
fn spin_until(phases: [Phase]) {
  started = Clock.monotonic()
  while not phases.has(playback.status().phase) {
    if Clock.monotonic() - started > 20s { panic("playback is held up") }
  }
}

// Gives the commands, and sees each take its full effect before the next.
fn give_all(commands: [Command], starts_paused: Bool) {
  var is_paused = starts_paused, is_dragging = false
  for command in commands {
    match command {
      :nothing => {}
      :seek | :release => {
        _ = if command is :seek { playback.seek(10ms) } else { playback.release() }
        is_dragging = false
      }
      :drag => {
        _ = playback.drag(10ms)
        is_dragging = true
      }
      :pause => {
        playback.pause()
        is_paused = true
      }
      :resume => {
        playback.resume()
        is_paused = false
      }
      :stop => {
        playback.stop()
        return spin_until([:stopped])
      }
    }

    spin_until(
      if is_dragging { [:dragging] } else if is_paused { [:paused, :ended] } else { [:ended] }
    )
  }
}

fn main() {
  for starts_paused in [false, true] {
    for first in Command.all {
      for second in Command.all {
        with Player = playback.open(Clip { length }.media()) {
          if starts_paused { playback.pause() }
          playback.run((_, _) => :presented, () => give_all([first, second], starts_paused))
        }
      }
    }
  }
}
