import ./clip { Clip }

// Pictures last 40 ms, and sounds 20 ms.
fn presenter_of(length: Duration, is_paced: Bool = false) -> Presenter {
  options = Options { video_frame_size: 1, audio_frame_size: 1, is_paced }
  Presenter.new(Frozen.of(Clip { length }.media()), options)
}

// Delivers frames as a decoder would.
fn Presenter.decode(edit self, track: Track, numbers: [Int]) {
  for number in numbers {
    if take @take_empty(track, number) is some(buffer) { @add(track, buffer) }
  }
}

fn at(time: Duration) -> MonotonicTime { MonotonicTime.distant_past() + time }

// Presents all that's ready at `time`, and names the frames.
fn Presenter.present_all(edit self, time: Duration = 0s) -> Text {
  var names = List<Text>()
  while take @start_offer(at(time)) is some(job) {
    names.push("{job.frame.track.name} {job.frame.number}")
    @finish_offer(job, :presented, at(time))
  }

  names.join(", ")
}

test "nothing is presented until both tracks are primed, and then frames go in order of time" {
  var presenter = presenter_of(1s)
  presenter.decode(:video, [0, 1, 2])
  presenter.decode(:audio, [0])
  expect presenter.present_all() == ""
  presenter.decode(:audio, [1])
  expect presenter.present_all() == "video 0, audio 0, audio 1, video 1"
}

test "a segment starts at the frames that contain its target" {
  var presenter = presenter_of(1s)
  presenter.restart(105ms)
  presenter.decode(:video, [0, 1, 2, 3])
  presenter.decode(:audio, [5, 6])
  expect presenter.present_all() == "video 2, audio 5, video 3, audio 6"
}

test "near the end, priming doesn't wait for frames that don't exist" {
  var presenter = presenter_of(1s)
  presenter.restart(999ms)
  presenter.decode(:video, [24])
  presenter.decode(:audio, [49])
  expect presenter.present_all() == "video 24, audio 49" and presenter.upcoming() is none
}

test "a seek isn't acknowledged while an old frame is on offer" {
  var presenter = presenter_of(1s)
  presenter.decode(:video, [0, 1])
  presenter.decode(:audio, [0, 1])
  job = presenter.start_offer(at(0s)) else panic("both tracks are primed")
  presenter.restart(500ms)
  expect not presenter.has_acknowledged()
  presenter.finish_offer(job, each(Outcome.all), at(0s))
  expect presenter.has_acknowledged() and presenter.next_frame == [12, 25]
  expect presenter.frames[video].queued() == 0
}

fn paced_and_primed() -> Presenter {
  var presenter = presenter_of(1s, is_paced: true)
  presenter.decode(:video, [0, 1, 2])
  presenter.decode(:audio, [0, 1, 2, 3, 4])
  presenter
}

test "frames wait for their time, which a pause puts off" {
  var presenter = paced_and_primed()
  expect presenter.present_all(5s) == "video 0, audio 0"
  expect presenter.present_all(5_019ms) == ""
  expect presenter.time_until_due(at(5_019ms)) == 1ms
  expect presenter.present_all(5_020ms) == "audio 1"

  presenter.pause(at(5_025ms))
  expect presenter.present_all(8s) == "" and presenter.position(at(8s)) == 25ms
  presenter.resume(at(9s))
  expect presenter.present_all(9s) == "" and presenter.present_all(9_014ms) == ""
  expect presenter.present_all(9_015ms) == "video 1, audio 2"
}

test "a short delay is made up, and a long one sets the clock back" {
  var presenter = paced_and_primed()
  expect presenter.present_all(0s) == "video 0, audio 0"
  expect presenter.present_all(45ms) == "audio 1, video 1, audio 2"
  expect presenter.position(at(3s)) == 60ms
  expect presenter.present_all(3s) == "audio 3"
  expect presenter.present_all(3_020ms) == "video 2, audio 4"
}

test "a seek while paused shows one picture and plays no sound" {
  var presenter = presenter_of(1s)
  presenter.pause(at(0s))
  presenter.restart(105ms)
  presenter.decode(:video, [2, 3])
  presenter.decode(:audio, [5, 6])
  expect presenter.present_all() == "video 2"
  presenter.resume(at(0s))
  expect presenter.present_all() == "audio 5, video 3, audio 6"
}

test "a frame that a pause interrupts is offered again" {
  var presenter = paced_and_primed()
  expect presenter.present_all() == "video 0, audio 0"
  job = presenter.start_offer(at(20ms)) else panic("a sound is due")
  presenter.pause(at(20ms))
  expect not presenter.has_acknowledged()
  presenter.finish_offer(job, :interrupted, at(20ms))
  expect presenter.has_acknowledged()
  presenter.resume(at(1s))
  expect presenter.present_all(1s) == "audio 1"
}

test "a frame has to be more than `max_lateness` late to set the clock back" {
  (late, presented) = each((50ms, "audio 1, video 1, audio 2, audio 3"), (50ms + 1us, "audio 1"))
  var presenter = paced_and_primed()
  expect presenter.present_all(0s) == "video 0, audio 0"
  expect presenter.present_all(20ms + late) == presented
}

// Has the output refuse picture 0 at 0s.
fn after_refusal() -> Presenter {
  var presenter = paced_and_primed()
  job = presenter.start_offer(at(0s)) else panic("a picture is due")
  presenter.finish_offer(job, :interrupted, at(0s))
  presenter
}

test "a refused frame waits its millisecond, even through a pause" {
  var presenter = after_refusal()
  presenter.pause(at(100us))
  presenter.resume(at(200us))
  expect presenter.present_all(999us) == "" and presenter.time_until_due(at(999us)) == 1us
  expect presenter.present_all(1ms) == "video 0, audio 0"
}

test "a seek's frames don't wait for a refused one" {
  var presenter = after_refusal()
  presenter.restart(0s)
  presenter.decode(:video, [0, 1])
  presenter.decode(:audio, [0, 1])
  expect presenter.present_all(0s) == "video 0, audio 0"
}
