// What a viewer should be shown, worked out the slow way from a list of packets.

import /core/media { Packet, Track }

pub data Expected { track: Track, number: Int, start: Duration, end: Duration, content: u64 }

// Returns the frames that should follow a seek to `target`, in order.
pub fn frames_from(packets: [Packet], target: Duration) -> List<Expected> {
  var frames = List<Expected>()
  for track in [Track.video, :audio] {
    var start = 0s
    for number, packet in packets.filter(packet => packet.track == track) {
      end = start + packet.duration
      if end > target {
        frames.push(Expected { track, number, start, end, content: packet.content })
      }

      start = end
    }
  }

  frames.sorted_by(frame => max(frame.start, target).micros())
}

pub fn duration_of(packets: [Packet]) -> Duration {
  (frames_from(packets, 0s).map(frame => frame.end.micros()).max() else 0) * 1us
}

// What a drag should show. The rules leave some choices open, so it keeps all that may come next.
pub data DragModel {
  pictures: List<Expected>,
  keys: List<Int>,
  wanted: Int? = none,
  on_screen: Int? = none,
  may_come: List<Int> = [],
  has_only_advanced: Bool = false,  // whether every move since the last rest went forward
}

pub fn DragModel.new(packets: [Packet]) -> DragModel {
  var keys = List<Int>()
  for number, packet in packets.filter(packet => packet.track is :video) {
    if packet.is_key { keys.push(number) }
  }

  DragModel { pictures: frames_from(packets, 0s).filter(frame => frame.track is :video), keys }
}

// `is_held` says whether the output has the picture that's under way.
pub fn DragModel.move(edit self, time: Duration, is_held: Bool) {
  wanted = (@pictures.last_where(picture => picture.start <= time) else return).number
  if @may_come.is_empty() { @has_only_advanced = true }
  if not (@wanted is some(before) and before <= wanted) { @has_only_advanced = false }
  @wanted = wanted

  if @may_come.is_empty() {
    @may_come = @called_for()
  } else if not is_held and not @keys.has(@may_come[0]) {
    if @stand_in() is some(key) {
      @may_come = [key]
    } else if wanted != @on_screen and @may_come.any(exact => @is_sooner(wanted, exact)) {
      @may_come.push(wanted)
    }
  }
}

pub fn DragModel.show(edit self, picture: Int) {
  @on_screen = picture
  @may_come = @called_for()
}

fn DragModel.called_for(self) -> List<Int> {
  if @stand_in() is some(key) { return [key] }
  if @wanted is some(wanted) and wanted != @on_screen { [wanted] } else { [] }
}

// Returns the wanted picture's stand-in, if it's called for.
fn DragModel.stand_in(self) -> Int? {
  wanted = try @wanted
  key = @key_of(wanted)
  shown = @on_screen else return key
  if (key - wanted).abs() < (shown - wanted).abs() { key } else { none }
}

fn DragModel.is_sooner(self, picture: Int, than: Int) -> Bool { @key_of(than) <= picture < than }

pub fn DragModel.key_of(self, picture: Int) -> Int {
  @keys.last_where(key => key <= picture) else panic("the first picture is self-contained")
}

// What a release should leave out, and what it may decode.
pub data ReleaseModel {
  drag: DragModel,
  time: Duration,
  last_given: Int?,  // the last picture that the decoder had been given when the viewer let go
  earliest: Int,     // the first picture that may be decoded
  is_settled: Bool = false,
}

pub fn ReleaseModel.new(take drag: DragModel, time: Duration, last_given: Int?) -> ReleaseModel {
  // From rest, the picture on screen is never decoded again.
  earliest = if drag.may_come.is_empty() and drag.on_screen is some(shown) { shown + 1 } else { 0 }
  ReleaseModel { drag, time, last_given, earliest }
}

// Call this once it's known what the drag left on screen. `expected` has the frames that would
// follow a seek, and loses the picture that the release keeps.
pub fn ReleaseModel.settle(edit self, edit expected: List<Expected>) {
  @is_settled = true
  expected.retain(frame => not @keeps(frame))
  first = (expected.first_where(frame => frame.track is :video) else return).number
  if @last_given is some(last) and @drag.key_of(first) <= last <= first {
    @earliest = max(@earliest, min(last + 1, first))
  }
}

fn ReleaseModel.keeps(self, frame: Expected) -> Bool {
  frame.track is :video and frame.start <= @time < frame.end and @drag.on_screen == frame.number
}

// Packets of one track that are stored together. Long runs make for bad interleaving.
pub data Run { track: Track, count: RunLength, milliseconds: FrameLength, starts_with_key: Bool }
pub type RunLength = Int where 1 <= it <= 12
pub type FrameLength = Int where 1 <= it <= 5
pub type Runs = List<Run> where it.size <= 8

pub fn packets_of(runs: [Run]) -> List<Packet> {
  var packets = List<Packet>()
  for run in runs {
    for at in 0..run.count {
      is_first = not packets.any(packet => packet.track == run.track)
      packets.push(Packet {
        track: run.track,
        duration: run.milliseconds * 1ms,
        is_key: is_first or (at == 0 and run.starts_with_key),
        content: u64(packets.size + 1) *% 0x9e37_79b9_7f4a_7c15,
      })
    }
  }

  packets
}
