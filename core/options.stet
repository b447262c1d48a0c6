// The sizes and timing of a pipeline.

import ./media { Track }

pub type Count = Size where it > 0

// Every buffer is allocated when the pipeline is made, and none afterward.
pub data Options {
  blocks: Count = 4,  // how far the reader reads ahead
  packets_per_block: Count = 64,
  packets: Count = 32,                 // each track's own share of packet buffers
  spare_packets: Size = 256,           // what either track may borrow when the other would starve
  frames: Count = 8,                   // each track's buffers for decoded frames
  video_frame_size: Size = 320 * 180,  // in bytes
  audio_frame_size: Size = 3840,
  prime_frames: Count = 2,  // how many frames of each track are decoded before playback resumes
  is_paced: Bool = true,    // Without pacing, each frame is presented as soon as it's decoded.
  // A frame that's later than this sets the clock back, so that the next ones don't rush after it.
  max_lateness: Duration = 50ms,
  // How long the simulated work takes, for each block or packet. A flush cuts it short.
  read_time: Duration = 0s,
  split_time: Duration = 0s,
  video_decode_time: Duration = 0s,
  audio_decode_time: Duration = 0s,
}
  where prime_frames <= frames
    and max_lateness >= 0s
    and min(min(read_time, split_time), min(video_decode_time, audio_decode_time)) >= 0s

pub fn decode_time(options: Options, track: Track) -> Duration {
  match track {
    :video => options.video_decode_time
    :audio => options.audio_decode_time
  }
}
