import ./clip { Clip }

// Pictures last 40 ms, and sounds 20 ms.
fn presenter_of(length: Duration) -> Presenter {
  options = Options { video_frame_size: 1, audio_frame_size: 1 }
  Presenter.new(Frozen.of(Clip { length }.media()), options)
}

// Delivers frames as a decoder would.
fn Presenter.decode(edit self, track: Track, numbers: [Int]) {
  for number in numbers {
    if take @take_empty(track, number) is some(buffer) { @add(track, buffer) }
  }
}

// Presents all that can be presented, and names the frames.
fn Presenter.present_all(edit self) -> Text {
  var names = List<Text>()
  while take @start_offer() is some(job) {
    names.push("{job.frame.track.name} {job.frame.number}")
    @finish_offer(job, :presented)
  }

  names.join(", ")
}

test "nothing is presented until both tracks are primed, and then frames go in order of time" {
  var presenter = presenter_of(1s)
  presenter.decode(:video, [0, 1, 2])
  presenter.decode(:audio, [0])
  expect presenter.present_all() == ""
  presenter.decode(:audio, [1])
  expect presenter.present_all() == "video 0, audio 0, audio 1, video 1"
}

test "a segment starts at the frames that contain its target" {
  var presenter = presenter_of(1s)
  presenter.restart(105ms)
  presenter.decode(:video, [0, 1, 2, 3])
  presenter.decode(:audio, [5, 6])
  expect presenter.present_all() == "video 2, audio 5, video 3, audio 6"
}

test "near the end, priming doesn't wait for frames that don't exist" {
  var presenter = presenter_of(1s)
  presenter.restart(999ms)
  presenter.decode(:video, [24])
  presenter.decode(:audio, [49])
  expect presenter.present_all() == "video 24, audio 49" and presenter.upcoming() is none
}

test "a seek isn't acknowledged while an old frame is on offer" {
  var presenter = presenter_of(1s)
  presenter.decode(:video, [0, 1])
  presenter.decode(:audio, [0, 1])
  job = presenter.start_offer() else panic("both tracks are primed")
  presenter.restart(500ms)
  expect not presenter.has_acknowledged()
  presenter.finish_offer(job, each(Outcome.all))
  expect presenter.has_acknowledged() and presenter.next_frame == [12, 25]
  expect presenter.frames[0].queued() == 0
}
