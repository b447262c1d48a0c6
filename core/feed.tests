import ./clip { Clip }

const small = Options { blocks: 2, packets_per_block: 4, packets: 4, spare_packets: 16 }

fn feed_of(audio_lag: Duration) -> Feed {
  Feed.new(Frozen.of(Clip { length: 4s, key_interval: 10, audio_lag }.media()), small)
}

// Runs the reader and the splitter until both are blocked.
fn Feed.fill(edit self) {
  while @can_read() or @can_split() {
    if take @start_read() is some(job) { @finish_read(job) }
    if take @start_split() is some(job) { @finish_split(job) }
  }
}

// Takes a packet as a decoder would, and returns its frame's number.
fn Feed.consume(edit self, track: Track) -> Size {
  @fill()
  packet = @take_packet(track)
  number = packet.number
  @return_packet(track, packet)
  number
}

// Takes every packet, in the order of their times.
fn Feed.consume_all(edit self) {
  for frame in 0..100 {
    expect @consume(:video) == frame
    expect @consume(:audio) == 2 * frame and @consume(:audio) == 2 * frame + 1
  }

  expect @spare.size() == small.spare_packets and not @can_read()
}

test "a well interleaved file needs no borrowing and no jumps" {
  var feed = feed_of(0s)
  feed.consume_all()
  expect feed.most_borrowed == 0 and feed.jumps == 0
}

test "a badly interleaved file is read straight through on borrowed space" {
  var feed = feed_of(each(400ms, -200ms))
  feed.consume_all()
  expect feed.most_borrowed > 0 and feed.jumps == 0
}

test "a file with one track after the other is read by jumps, a queue's worth at a time" {
  var feed = feed_of(each(1h, -1h))
  feed.consume_all()
  expect 0 < feed.jumps <= 300 / 3
}

test "a restart drops what's queued, and goes back to a self-contained frame" {
  var feed = feed_of(each(0s, 400ms, -1h))
  feed.fill()
  feed.restart(1_030ms)
  expect feed.consume(:video) == 20 and feed.consume(:audio) == 51
}

test "the most that was borrowed is remembered when less is borrowed later" {
  var feed = feed_of(400ms)
  feed.restart(40ms)
  feed.fill()
  most = small.spare_packets - feed.spare.size()
  feed.restart(0s)
  feed.fill()
  expect 0 < small.spare_packets - feed.spare.size() < most
  expect feed.most_borrowed == most
}
