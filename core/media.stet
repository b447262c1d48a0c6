// A simulated file with a sound track and a picture track, and the index that seeking needs.

import ./codec

pub type Track = video | audio

// Each track's slot in an array that's kept by track. In general that's `Int(track)`.
pub const video = Int(Track.video)
pub const audio = Int(Track.audio)

pub fn Track.other(self) -> Track {
  match self {
    :video => :audio
    :audio => :video
  }
}

// One frame, as it's stored. It starts when the track's previous frame ends.
pub data Packet {
  track: Track,
  duration: Duration,
  is_key: Bool,  // whether it's self-contained, and so can be decoded without the frames before it
  content: u64,  // stands for the frame's pixels or samples
}

// Each case holds the position of the packet at fault.
pub type MediaError = no_duration(Size) | starts_without_key(Size) | too_long(Size)

MediaError is Shown {
  fn text(self) -> Text {
    match self {
      :no_duration(at) => "packet {at} doesn't have a positive duration"
      :starts_without_key(at) => "packet {at} starts its track, but isn't self-contained"
      :too_long(at) => "packet {at} ends later than a Duration can express"
    }
  }
}

// Where one frame is, in time and in the file. A position counts packets.
pub data Entry { start: Duration, end: Duration, position: Size, is_key: Bool, nearest_key: Size }

// The frames of one track, in order.
pub type Timeline { pub readonly frames: List<Entry> = [] }
  // The frames cover the track from 0s on, with no gap or overlap.
  claim every at, frame in @frames {
    frame.start < frame.end and frame.start == if at == 0 { 0s } else { @frames[at - 1].end }
  }
  claim every at, frame in @frames {
    every earlier in 0..at { @frames[earlier].end <= frame.start }
  }
  claim every at, frame in @frames { is_nearest_key(@frames, frame.nearest_key, at) }

pub spec fn is_nearest_key(frames: [Entry], key: Int, frame: Int) -> Bool {
  0 <= key <= frame < frames.size
    and frames[key].is_key
    and every later in key + 1..frame + 1 { not frames[later].is_key }
}

pub fn Timeline.duration(self) -> Duration {
  if @frames.last() is some(last) { last.end } else { 0s }
}

// Returns the number of the frame that contains `time`, or the number of frames if the track has
// ended by then.
pub fn Timeline.frame_at(self, time: Duration) -> Size {
  claim result <= @frames.size
  claim if time >= 0s { @is_frame_at(result, time) }  // No frame contains an earlier time.

  @frames.partition_point(frame => frame.end <= time)
}

pub spec fn Timeline.is_frame_at(self, frame: Int, time: Duration) -> Bool {
  if 0 <= frame < @frames.size {
    @frames[frame].start <= time < @frames[frame].end
  } else {
    frame == @frames.size and (frame == 0 or @frames[frame - 1].end <= time)
  }
}

// Returns the nearest self-contained frame at or before `frame`.
pub fn Timeline.key_before(self, frame: Size) -> Size {
  require frame < @frames.size
  claim is_nearest_key(@frames, result, frame)

  @frames[frame].nearest_key
}

// Returns the frame that decoding has to start at in order to reach `time`, or the number of frames
// if the track has ended by then.
pub fn Timeline.key_for(self, time: Duration) -> Size {
  proved require time >= 0s
  claim result <= @frame_at(time)
  claim @is_key_for(result, time)

  frame = @frame_at(time)
  if frame < @frames.size { @key_before(frame) } else { frame }
}

// Whether `key` is the last self-contained frame to start by `time`, or is the end of a track that
// has ended by then.
pub spec fn Timeline.is_key_for(self, key: Int, time: Duration) -> Bool {
  if time >= @duration() { return key == @frames.size }
  0 <= key < @frames.size
    and @frames[key].is_key
    and @frames[key].start <= time
    and every later in key + 1..@frames.size {
      not @frames[later].is_key or time < @frames[later].start
    }
}

fn Timeline.add(edit self, packet: Packet, position: Size) fails MediaError {
  start = @duration()
  end = start + packet.duration
  if packet.duration <= 0s { fail :no_duration(position) }
  if end - start != packet.duration { fail :too_long(position) }
  if @frames.is_empty() and not packet.is_key { fail :starts_without_key(position) }

  nearest_key = if packet.is_key { @frames.size } else { @frames[@frames.size - 1].nearest_key }
  @frames.push(Entry { start, end, position, is_key: packet.is_key, nearest_key })
}

pub type Media { internal readonly timelines: [Timeline; 2], internal readonly file: List<u8> }
  // Every frame's packet is in the file.
  claim every slot in 0..2 {
    every frame in @timelines[slot].frames {
      (frame.position + 1) * codec.packet_size <= @file.size
    }
  }

// Builds a file that holds `packets` in the given order, however they're interleaved.
pub fn Media.new(packets: [Packet]) -> Media fails MediaError {
  var timelines = [Timeline {}, Timeline {}], previous = [u64(0); 2], file = List<u8>()
  for position, packet in packets {
    slot = Int(packet.track)
    timelines[slot].add(packet, position)
    file.extend(codec.encode(packet.content, if packet.is_key { none } else { previous[slot] }))
    previous[slot] = packet.content
  }

  Media { timelines, file }
}

// Returns the length of the longer track.
pub fn Media.duration(self) -> Duration {
  max(@timelines[video].duration(), @timelines[audio].duration())
}

pub fn Media.frame_count(self, track: Track) -> Size { @timelines[Int(track)].frames.size }
