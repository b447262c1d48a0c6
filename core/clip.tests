fn positions(clip: Clip, track: Track) -> List<Int> {
  clip.media().timelines[Int(track)].frames.map(frame => Int(frame.position))
}

test "the lag moves the sound through the file" {
  expect positions(Clip { length: 80ms }, :video) == [0, 3]
  expect positions(Clip { length: 80ms, audio_lag: 1h }, :video) == [0, 1]
  expect positions(Clip { length: 80ms, audio_lag: -1h }, :video) == [4, 5]
}

test "a clip has its length and its self-contained frames" {
  clip = Clip { length: 130ms, key_interval: 3 }.media()
  expect clip.duration() == 130ms and clip.frame_count(:audio) == 7
  keys = clip.timelines[Int(Track.video)].frames.map(frame => frame.is_key)
  expect keys == [true, false, false, true]
}
