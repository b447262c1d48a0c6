# playback
A playback pipeline core that can seek, pause and stop while every stage is blocked. SPEC.md describes it.
