// Generates media of a steady frame rate, for demos, tests and benchmarks.

import ./media { Media, Packet, Track }

pub data Clip {
  length: Duration,  // Each track's last frame is cut short to end here.
  video_frame: Duration = 40ms,
  audio_frame: Duration = 20ms,
  key_interval: Size = 50,  // Every sound frame is self-contained, and one picture in this many.
  // How badly the file is interleaved. Sound is stored beside the pictures that come this much
  // later, or earlier if it's negative.
  audio_lag: Duration = 0s,
} where length >= 0s and video_frame > 0s and audio_frame > 0s and key_interval > 0

// Returns the clip as media. A frame's content is the time that it starts, in microseconds.
pub fn Clip.media(self) -> Media {
  var packets = List<Packet>(), video_at = 0s, audio_at = 0s
  while video_at < @length or audio_at < @length {
    if audio_at >= @length or (video_at < @length and video_at <= audio_at + @audio_lag) {
      is_key = (video_at / @video_frame) % @key_interval == 0
      packets.push(@packet(:video, video_at, @video_frame, is_key))
      video_at += @video_frame
    } else {
      packets.push(@packet(:audio, audio_at, @audio_frame, true))
      audio_at += @audio_frame
    }
  }

  Media.new(packets) catch e { panic("a clip's packets are always valid, but {e}") }
}

fn Clip.packet(self, track: Track, start: Duration, duration: Duration, is_key: Bool) -> Packet {
  Packet { track, duration: min(duration, @length - start), is_key, content: u64(start.micros()) }
}
