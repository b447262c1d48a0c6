// A playback pipeline that can seek, pause and stop while every stage is blocked.

pub module

import ./core/clip
import ./core/media

pub type Clip = clip.Clip
pub type Media = media.Media
pub type MediaError = media.MediaError
pub type Packet = media.Packet
pub type Track = media.Track
