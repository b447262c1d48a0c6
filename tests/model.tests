// What a viewer should be shown, worked out the slow way from a list of packets.

import /core/media { Packet, Track }

pub data Expected { track: Track, number: Int, start: Duration, end: Duration, content: u64 }

// Returns the frames that should follow a seek to `target`, in order.
pub fn frames_from(packets: [Packet], target: Duration) -> List<Expected> {
  var frames = List<Expected>()
  for track in [Track.video, :audio] {
    var start = 0s
    for number, packet in packets.filter(packet => packet.track == track) {
      end = start + packet.duration
      if end > target {
        frames.push(Expected { track, number, start, end, content: packet.content })
      }

      start = end
    }
  }

  frames.sorted_by(frame => max(frame.start, target).micros())
}

pub fn duration_of(packets: [Packet]) -> Duration {
  (frames_from(packets, 0s).map(frame => frame.end.micros()).max() else 0) * 1us
}

// Packets of one track that are stored together. Long runs make for bad interleaving.
pub data Run { track: Track, count: RunLength, milliseconds: FrameLength, starts_with_key: Bool }
pub type RunLength = Int where 1 <= it <= 12
pub type FrameLength = Int where 1 <= it <= 5
pub type Runs = List<Run> where it.size <= 8

pub fn packets_of(runs: [Run]) -> List<Packet> {
  var packets = List<Packet>()
  for run in runs {
    for at in 0..run.count {
      is_first = not packets.any(packet => packet.track == run.track)
      packets.push(Packet {
        track: run.track,
        duration: run.milliseconds * 1ms,
        is_key: is_first or (at == 0 and run.starts_with_key),
        content: u64(packets.size + 1) *% 0x9e37_79b9_7f4a_7c15,
      })
    }
  }

  packets
}
