// Decides which track the splitter serves next.
//
// It follows the file for as long as there's room. When a full queue stands between a starving
// track and its next packet, the full queue borrows spare buffers. If those wouldn't be enough, the
// splitter jumps to the starving track's packet, and comes back later for what it passed over. It
// doesn't put that jump off to read frames that are needed later. So memory is bounded and nothing
// is dropped, however the file is interleaved.

import ./media { Track }

// What the splitter knows about one track.
pub data Demand {
  position: Size?,   // where its next packet is, or none if they've all been split
  start: Duration,   // when that packet's frame starts
  is_in_hand: Bool,  // whether that packet is in the block that the splitter last went to
  room: Size,        // how many free buffers the track has
  is_low: Bool,      // whether its decoder is about to run out of packets
}

// A track can only be called starving if a packet for it would have somewhere to go.
fn Demand.is_starving(self) -> Bool { @position is not none and @room > 0 and @is_low }

// The claims' own version of that rule, so that a slip in one can't change both.
spec fn starves(demand: Demand) -> Bool {
  demand is Demand { position: some(_), is_low: true, .. } and demand.room != 0
}

// The packet to split next. If its track has no room, it borrows a buffer.
pub data Route { track: Track, position: Size }

// Returns the next packet to split, or none if the splitter should wait. `cursor` is the position
// that it last went to, and `spare` is how many buffers can still be borrowed.
pub fn choose(video: Demand, audio: Demand, cursor: Size, spare: Size) -> Route? {
  // The splitter never waits while a track is starving.
  claim if starves(video) or starves(audio) { result is not none }

  claim if result is some(route) {
    (chosen, other) = if route.track is :video { (video, audio) } else { (audio, video) }

    // No packet is skipped, and space is only borrowed if it's there and the other track needs it.
    chosen.position == route.position and (chosen.room > 0 or (spare > 0 and starves(other)))
  }

  (track, near, far) = if comes_first(video.position, audio.position, cursor) {
    (Track.video, video, audio)
  } else {
    (Track.audio, audio, video)
  }

  position = try near.position
  if not far.is_starving() {
    return if near.room > 0 { Route { track, position } } else { none }
  }

  // Each packet in the gap needs one buffer at most.
  far_position = try far.position
  is_on_the_way = 0 < far_position - position <= near.room + spare

  // Finishing a block costs no read, and keeps two starving tracks from jumping for each packet.
  goes_first = near.room > 0 and (near.is_in_hand or near.start <= far.start)
  if is_on_the_way or goes_first {
    Route { track, position }
  } else {
    Route { track: track.other(), position: far_position }
  }
}

// Returns whether `a` is the first to be reached by going on from `cursor`, and then starting over.
// A track that was passed over thus waits until it starves, which keeps the jumps few.
fn comes_first(a: Size?, b: Size?, cursor: Size) -> Bool {
  first = a else return false
  second = b else return true
  if (first < cursor) == (second < cursor) { first < second } else { second < cursor }
}
