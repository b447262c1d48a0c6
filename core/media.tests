type Length = Int where 1 <= it <= 4

fn packet(duration: Duration, is_key: Bool = true, track: Track = :video) -> Packet {
  Packet { track, duration, is_key, content: 0 }
}

test "the index agrees with a search from the start" (frames: List<(Length, Bool)>) {
  var packets = List<Packet>()
  for (length, is_key) in frames {
    packets.push(packet(length * 1us, is_key or packets.is_empty()))
  }

  timeline = Media.new(packets).timelines[video]

  var time = 0us, key = 0
  for number, each_packet in packets {
    if each_packet.is_key { key = number }
    expect timeline.key_before(number) == key
    for _ in 0..each_packet.duration.micros() {
      expect timeline.frame_at(time) == number
      time += 1us
    }
  }

  expect timeline.duration() == time and timeline.frame_at(time) == packets.size
}

test "media lasts as long as its longer track" {
  expect Media.new([]).duration() == 0s
  expect Media.new([packet(1s), packet(3s, track: :audio), packet(1s)]).duration() == 3s
}

test "media that can't be played is refused" {
  expect Media.new([packet(1s), packet(each(0s, -1s))]) fails :no_duration(1)
  expect Media.new([packet(1s), packet(1s, false, :audio)]) fails :starts_without_key(1)
  expect Media.new([packet(1s), packet((1 << 60) * 1us)]) fails :too_long(1)
}
