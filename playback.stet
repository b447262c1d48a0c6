// A playback pipeline that can seek, pause and stop while every stage is blocked.

pub module
