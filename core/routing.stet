// Decides which track the splitter serves next.
//
// It follows the file for as long as there's room. When a full queue stands between a starving
// track and its next packet, the full queue borrows spare buffers. If those wouldn't be enough, and
// that packet is urgent or plays first, the splitter jumps to it, and comes back later for what it
// passed over. It doesn't put that jump off to read frames that are needed later. So memory is
// bounded and nothing is dropped, however the file is interleaved. `reads_on` has the exact rules.

import ./media { Track }

// What the splitter knows about one track.
pub data Demand {
  position: Size?,   // where its next packet is, or none if they've all been split
  start: Duration,   // when that packet's frame starts
  is_in_hand: Bool,  // whether that packet is in the block that the splitter last went to
  is_urgent: Bool,   // whether it can't wait for the other track's earlier frames to play
  room: Size,        // how many free buffers the track has
  is_low: Bool,      // whether its decoder is about to run out of packets
}

// A track can only be called starving if a packet for it would have somewhere to go.
fn Demand.is_starving(self) -> Bool { @position is not none and @room > 0 and @is_low }

// The claims' own version of that rule, so that a slip in one can't change both.
spec fn starves(demand: Demand) -> Bool {
  demand is Demand { position: some(_), is_low: true, .. } and demand.room != 0
}

// Whether a track's packet is to be split before the other's, however low that track is. A short
// queue of long frames can last far longer than a full queue of short ones.
fn Demand.goes_before(self, other: Demand) -> Bool {
  ours = @position else return false
  theirs = other.position else return false
  ours < theirs and @start <= other.start and not other.is_urgent
}

// Whether reading on gets to the other track's packet before this one runs out of buffers. Each
// packet in the gap needs one at most.
fn Demand.can_reach(self, other: Demand, spare: Size) -> Bool {
  ours = @position else return false
  theirs = other.position else return false
  0 < theirs - ours <= @room + spare
}

// The packet to split next. If its track has no room, it borrows a buffer.
pub data Route { track: Track, position: Size }

// Returns the next packet to split, or none if the splitter should wait. `cursor` is the position
// that it last went to, and `spare` is how many buffers can still be borrowed.
pub fn choose(video: Demand, audio: Demand, cursor: Size, spare: Size) -> Route? {
  // The splitter only leaves a track starving behind earlier frames that have used every buffer.
  claim if result is none {
    every track: Track {
      (ours, theirs) = if track is :video { (video, audio) } else { (audio, video) }
      not starves(ours)
        or (theirs.start <= ours.start and not ours.is_urgent and theirs.room + spare == 0)
    }
  }

  claim if result is some(route) {
    (chosen, other) = if route.track is :video { (video, audio) } else { (audio, video) }

    // No packet is skipped, and space is only borrowed if it's there and the other track needs it.
    chosen.position == route.position and (chosen.room > 0 or (spare > 0 and starves(other)))
  }

  (track, near, far) = if comes_first(video.position, audio.position, cursor) {
    (Track.video, video, audio)
  } else {
    (Track.audio, audio, video)
  }

  if reads_on(near, far, spare) {
    route_if_room(track, near, far, spare)
  } else {
    route_if_room(track.other(), far, near, spare)
  }
}

// Returns whether to serve `near`, whose packet comes first by reading on, and not to jump to
// `far`. The rules are in order of priority.
fn reads_on(near: Demand, far: Demand, spare: Size) -> Bool {
  // 1. Finish the block. That costs no read, and keeps two starving tracks from jumping for each
  // packet.
  if near.is_in_hand and near.room > 0 { return true }

  // 2. Don't pass over a frame for a later one, unless that's urgent.
  if near.goes_before(far) { return true }
  if far.goes_before(near) { return false }

  // 3. Only jump for a track that's starving.
  if not far.is_starving() { return true }

  // 4. Even then, read through the gap if there are buffers for it.
  if near.can_reach(far, spare) { return true }

  // 5. Otherwise jump, unless `near` has room and is needed no later.
  near.room > 0 and near.start <= far.start
}

// Returns the route to a track's packet, if it has a buffer or may borrow one. Otherwise the
// splitter waits.
fn route_if_room(track: Track, ours: Demand, theirs: Demand, spare: Size) -> Route? {
  has_room = ours.room > 0 or (spare > 0 and theirs.is_starving())
  if has_room { Route { track, position: try ours.position } } else { none }
}

// Returns whether `a` is the first to be reached by going on from `cursor`, and then starting over.
// A track that was passed over thus waits until it starves or its frame is the earlier one, which
// keeps the jumps few.
fn comes_first(a: Size?, b: Size?, cursor: Size) -> Bool {
  first = a else return false
  second = b else return true
  if (first < cursor) == (second < cursor) { first < second } else { second < cursor }
}
