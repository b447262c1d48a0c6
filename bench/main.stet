// Times a two-hour film on real threads. The stages do no simulated waiting, so this measures what
// the pipeline itself costs.

import playback { Clip, Options, Player }
import random

const film = 2h
const seeks = 2000

fn time_playback(audio_lag: Duration) {
  media = Clip { length: film, audio_lag }.media()
  frames = media.frame_count(:video) + media.frame_count(:audio)
  with Player = playback.open(media, Options { is_paced: false }) {
    started = Clock.monotonic()
    playback.run((_, _) => :presented, playback.wait_for_end)
    took = Clock.monotonic() - started
    status = playback.status()
    Console.print(
      "sound {audio_lag} late: {frames} frames in {took}, "
        + "{status.most_borrowed} borrowed, {status.jumps} jumps"
    )
  }
}

fn time_seeks(audio_lag: Duration) {
  with Player = playback.open(Clip { length: film, audio_lag }.media()) {
    times = playback.run(
      (_, _) => :presented,
      () => {
        var rng = random.new(1), landings = List<Duration>()
        for _ in 0..seeks {
          started = Clock.monotonic()
          _ = playback.seek(rng.below(film.ms()) * 1ms)
          playback.wait_for_arrival()
          landings.push(Clock.monotonic() - started)
        }

        landings.sorted()
      },
    )

    Console.print("  seek to picture: median {times[seeks / 2]}, 99% {times[seeks * 99 / 100]}")
  }
}

fn main() {
  for audio_lag in [0s, 3s, film] {
    time_playback(audio_lag)
    time_seeks(audio_lag)
  }
}
