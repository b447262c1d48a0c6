// The front of the pipeline: what the reader and the splitter do next, and the lanes that they
// fill.

import ./codec { packet_size }
import ./counter
import ./lane { Buffer, Lane, Pool }
import ./media { Entry, Media, Track, audio, video }
import ./options { Options, decode_time }
import ./routing { Demand, Route }

pub type Feed {
  pub readonly media: Frozen<Media>,
  pub readonly options: Options,
  pub readonly blocks: Lane,
  pub readonly packets: [Lane; 2],  // by track
  pub readonly spare: Pool,
  pub readonly first_frames: [Size; 2] = [0, 0],  // by track, where priming counts from
  pub readonly last_picture: Size? = none,  // the last that the decoder was given, flushed or not
  pub readonly repeats_picture: Bool = false,  // whether a release needs that one next
  cursor: Size = 0,
  route: Route? = none,
  pub readonly jumps: Size = 0,  // how often the reader was sent elsewhere, apart from restarts
  pub readonly most_borrowed: Size = 0,
}
  // Every spare buffer is in its pool, or is counted by the lane that borrowed it.
  claim @spare.size() + @packets[video].borrowed + @packets[audio].borrowed
    == @options.spare_packets
  claim @blocks.borrowed == 0
  claim @packets[video].flushes == @packets[audio].flushes
  // The splitter holds a block together with one packet, or else nothing.
  claim Int(@blocks.emptying is not none)
    == Int(@packets[video].filling is not none) + Int(@packets[audio].filling is not none)
  // Neither the reader nor the splitter runs on past the end.
  claim (@blocks.back - 1) * (@options.packets_per_block * packet_size) <= @media.file.size
  claim every slot in 0..2 { @packets[slot].back <= @media.timelines[slot].frames.size }
  claim can_decode_from(@media, @packets[video].front, @last_picture, @repeats_picture)
  claim every pub method except [take_packet] { @last_picture == old @last_picture }
  claim every pub method {
    if (old self).is_steered() { @is_steered() }
  }

// Whether a decoder that was last given the picture `last` will get `next` right, if there is one.
spec fn can_decode_from(media: Media, next: Int, last: Size?, is_repeat: Bool) -> Bool {
  if is_repeat { return last == next }
  (media.timelines[video].frames.get(next)?.is_key else true)
    or (last is some(given) and given + 1 == next)
}

// What `steer` leaves true. It can't be one of the type's claims, since `steer` is called when it
// doesn't hold.
pub spec fn Feed.is_steered(self) -> Bool {
  is_splitting = @blocks.emptying is not none
  @has_repaid() and match @route {
    some(route) =>
      @can_follow(route) and (is_splitting or @blocks.front == @block_of(route.position))
    none => is_splitting or every track: Track { not @starves(track) or @waits_its_turn(track) }
  }
}

// Whether a track has more packets and room for one, while its queue is less than a quarter full.
spec fn Feed.starves(self, track: Track) -> Bool {
  packets = @packets[Int(track)]
  packets.back < @media.timelines[Int(track)].frames.size
    and packets.free() > 0
    and 4 * packets.queued() < packets.share
}

// Whether priming has all that it needs of a track, and the other has filled every buffer that it
// can get with frames that play before this one's next.
pub spec fn Feed.waits_its_turn(self, track: Track) -> Bool {
  ours = @next_entry(track) else return false
  theirs = @next_entry(track.other()) else return false
  theirs.start <= ours.start
    and @packets[Int(track)].back >= @first_frames[Int(track)] + @options.prime_frames
    and @packets[Int(track.other())].free() + @spare.size() == 0
}

// Whether a track's next packet is both stored and played after the other's, and isn't urgent.
spec fn Feed.is_out_of_turn(self, track: Track) -> Bool {
  ours = @next_entry(track) else return false
  theirs = @next_entry(track.other()) else return false
  theirs.position < ours.position and theirs.start <= ours.start and not @is_urgent(track)
}

// Whether a track's next packet is needed no later than the other's, or is on the way to it with a
// buffer for each packet in between.
spec fn Feed.is_worth_waiting_for(self, track: Track) -> Bool {
  ours = @next_entry(track) else return false
  theirs = @next_entry(track.other()) else return true
  ours.start <= theirs.start
    or 0 < theirs.position - ours.position <= @packets[Int(track)].free() + @spare.size()
}

spec fn Feed.next_entry(self, track: Track) -> Entry? {
  @media.timelines[Int(track)].frames.get(@packets[Int(track)].back)
}

// While a decoder waits for a packet, the reader or the splitter has work, unless the other track
// has earlier frames to play first.
pub proof fn no_track_starves(feed: Feed, track: Track) {
  spec packets = feed.packets[Int(track)]

  require feed.is_steered()
  require packets.queued() == 0 and packets.emptying is none
  require packets.front < feed.media.timelines[Int(track)].frames.size

  claim feed.blocks.in_use() > 0
    or feed.can_read()
    or feed.can_split()
    or feed.waits_its_turn(track)
}

// Whether every borrowed buffer is in use.
spec fn Feed.has_repaid(self) -> Bool {
  every slot in 0..2 { @packets[slot].borrowed == 0 or @packets[slot].free() == 0 }
}

// Whether a route leads to its track's next packet, and there's a buffer that it may use for that.
spec fn Feed.can_follow(self, route: Route) -> Bool {
  packets = @packets[Int(route.track)]
  frames = @media.timelines[Int(route.track)].frames
  packets.back < frames.size
    and frames[packets.back].position == route.position
    and (packets.free() > 0 or (@spare.size() > 0 and @starves(route.track.other())))
}

// Whether both tracks have handed out their last packet.
pub spec fn Feed.is_exhausted(self) -> Bool {
  every slot in 0..2 { @packets[slot].front == @media.timelines[slot].frames.size }
}

pub fn Feed.new(take media: Frozen<Media>, options: Options) -> Feed {
  claim result.is_steered()

  var feed = Feed {
    media,
    options,
    blocks: Lane.new(options.blocks, options.packets_per_block * packet_size),
    packets: [Lane.new(options.packets, packet_size), Lane.new(options.packets, packet_size)],
    spare: Pool.new(options.spare_packets, packet_size),
  }

  feed.steer()
  feed
}

// Drops all that's queued, and starts each track again at the self-contained frame that it needs to
// reach `time`.
pub fn Feed.restart(edit self, time: Duration) {
  proved require time >= 0s
  claim @blocks.queued() == 0 and @packets[video].queued() == 0 and @packets[audio].queued() == 0
  claim @flushes() == (old self).flushes() + 1
  claim @starts_for(time)
  claim every slot in 0..2 {
    @media.timelines[slot].is_frame_at(@first_frames[slot], time)
  }

  claim if time >= @media.duration() { @is_exhausted() }
  claim @blocks.is_drained() and @packets[video].is_drained() and @packets[audio].is_drained()
  claim every slot in 0..2 { @packets[slot].emptying == (old @packets)[slot].emptying }

  @first_frames = [@media.timelines[video].frame_at(time), @media.timelines[audio].frame_at(time)]
  @restart_at(@media.timelines[video].key_for(time), @media.timelines[audio].key_for(time))
}

// Sees to it that the video decoder gets to `picture`. Unless it's on its way there already, this
// drops all that's queued, and starts again at the nearest self-contained picture, with no sound.
//
// A drag judges "on its way" by the queue, since what it asks is whether the queue can be kept.
pub fn Feed.head_for(edit self, picture: Size) {
  spec before = (old @packets)[video]
  spec nearest_key = (old @media).timelines[video].frames[picture].nearest_key

  proved require picture < @media.timelines[video].frames.size
  claim if nearest_key <= before.earliest() and before.front <= picture {
    identical(self, old self)
  } else {
    @has_restarted_at(old self, nearest_key, @media.timelines[audio].frames.size)
  }

  key = @media.timelines[video].key_before(picture)
  if key <= @packets[video].earliest() and @packets[video].front <= picture { return }
  @restart_at(key, @media.frame_count(:audio))
}

// Drops all that's queued, and starts the sound again for `time`. The video decoder goes on from
// where it is if that's on the way to `picture`, and otherwise from the nearest self-contained one.
//
// A release never keeps the queue, so unlike `head_for` it judges by `last_picture`. A move may
// have pointed the queue elsewhere, though the decoder has yet to get a packet from there.
pub fn Feed.go_on_to(edit self, picture: Size, time: Duration) {
  proved require time >= 0s
  proved require picture <= @media.timelines[video].frames.size
  claim @has_restarted_at(old self, @packets[video].front, @media.timelines[audio].key_for(time))
  claim @leads_to(picture)
  claim @first_frames == [picture, @media.timelines[audio].frame_at(time)]

  key = @media.timelines[video].frames.get(picture)?.nearest_key else picture
  next = if @last_picture is some(last) and key <= last <= picture {
    min(last + 1, picture)
  } else {
    key
  }

  @first_frames = [picture, @media.timelines[audio].frame_at(time)]
  @restart_at(next, @media.timelines[audio].key_for(time), @last_picture == picture)
}

fn Feed.restart_at(edit self, picture: Size, sound: Size, is_repeat: Bool = false) {
  proved require can_decode_from(@media, picture, @last_picture, is_repeat)
  proved require picture <= @media.timelines[video].frames.size
  proved require sound <= @media.timelines[audio].frames.size
  claim @has_restarted_at(old self, picture, sound) and @is_steered()
  claim @repeats_picture == is_repeat

  @repeats_picture = is_repeat
  @packets[video].flush(picture)
  @packets[audio].flush(sound)
  end = @media.file.size / packet_size
  @cursor = min(@demand(:video).position else end, @demand(:audio).position else end)
  @blocks.flush(@block_of(@cursor))
  @steer()
}

// Whether all that `before` had queued was dropped, and these are the decoders' next packets.
spec fn Feed.has_restarted_at(self, before: Feed, picture: Int, sound: Int) -> Bool {
  @flushes() == before.flushes() + 1
    and @packets[video].front == picture
    and @packets[audio].front == sound
    and @blocks.is_drained()
    and every slot in 0..2 {
      @packets[slot].is_drained() and @packets[slot].emptying == before.packets[slot].emptying
    }
}

// Whether the video decoder gets to `picture` without passing a self-contained one, or decoding the
// one that it already has.
pub spec fn Feed.leads_to(self, picture: Int) -> Bool {
  pictures = @media.timelines[video].frames
  first = @packets[video].front
  if picture == pictures.size { return first == picture }
  first <= picture < pictures.size
    and (@repeats_picture or not (@last_picture is some(last) and first <= last <= picture))
    and every later in first + 1..picture + 1 { not pictures[later].is_key }
}

// Returns how often the packets have been flushed, which is once for each restart.
pub fn Feed.flushes(self) -> Size { @packets[video].flushes }

pub spec fn Feed.starts_for(self, time: Duration) -> Bool {
  every slot in 0..2 {
    @media.timelines[slot].is_key_for(@packets[slot].front, time)
  }
}

// The reader's job is to copy `size` bytes of the file, from `offset` on, into a block.
pub unique data Read { block: Buffer, offset: Size, size: Size } must finish

pub fn Read.perform(edit self, media: Media) {
  @block.bytes[..@size].copy_from(media.file[@offset..@offset + @size])
}

pub fn Feed.can_read(self) -> Bool {
  @blocks.free() > 0
    and @blocks.filling is none
    and @blocks.back * @block_size() < @media.file.size
    and Track.all.any(track => @demand(track).position is not none)
}

pub fn Feed.start_read(edit self) -> Read? {
  claim if result is some(job) {
    whole = @options.packets_per_block * packet_size
    job.offset == job.block.number * whole
      and job.offset + job.size == min(job.offset + whole, @media.file.size)
  }

  if not @can_read() { return none }
  block = @blocks.take_empty()
  offset = block.number * @block_size()
  Read { block, offset, size: min(@block_size(), @media.file.size - offset) }
}

pub fn Feed.finish_read(edit self, take job: Read) {
  Read { block, .. } = take job
  @blocks.put(block, :back)
  @steer()
}

// The splitter's job is to copy one packet out of a block, where it starts at `offset`.
pub unique data Split { block: Buffer, offset: Size, track: Track, packet: Buffer } must finish

pub fn Split.perform(edit self) {
  @packet.bytes.copy_from(@block.bytes[@offset..@offset + packet_size])
}

pub fn Feed.can_split(self) -> Bool {
  @route is some(route)
    and @blocks.emptying is none
    and @blocks.next_number() == @block_of(route.position)
}

pub fn Feed.start_split(edit self) -> Split? {
  proved require @is_steered()

  // It's given the very bytes that the index names for the packet.
  claim if result is some(job) {
    entry = @media.timelines[Int(job.track)].frames[job.packet.number]
    job.block.number * @options.packets_per_block * packet_size + job.offset
      == entry.position * packet_size
  }

  // It only borrows for the sake of a track that's starving.
  claim if result is some(job) and @spare.size() < (old @spare).size() {
    (old self).starves(job.track.other())
  }

  if not @can_split() { return none }
  Route { track, position } = try @route.take()
  slot = Int(track)
  if @packets[slot].free() == 0 {
    @packets[slot].borrow(edit @spare)
    @most_borrowed = max(@most_borrowed, @options.spare_packets - @spare.size())
  }

  packet = @packets[slot].take_empty()
  offset = position % @options.packets_per_block * packet_size
  Split { block: @blocks.take_next(), offset, track, packet }
}

pub fn Feed.finish_split(edit self, take job: Split) {
  Split { block, track, packet, .. } = take job
  @blocks.put(block, :front)  // It may hold the next packet too.
  @packets[Int(track)].put(packet, :back)
  @steer()
}

// Hands a track's next packet to its decoder.
pub fn Feed.take_packet(edit self, track: Track) -> Buffer {
  require @packets[Int(track)].queued() > 0
  proved require @packets[Int(track)].emptying is none
  claim result.number < @media.timelines[Int(track)].frames.size
  claim @last_picture == if track is :video { result.number } else { old @last_picture }

  packet = @packets[Int(track)].take_next()
  if track is :video {
    @last_picture = packet.number
    @repeats_picture = false
  }

  @steer()
  packet
}

pub fn Feed.return_packet(edit self, track: Track, take packet: Buffer) {
  @packets[Int(track)].put(packet, :pool)
  @steer()
}

// Chooses the splitter's next packet, and points the reader at it. This has to follow every change
// that could affect the choice.
fn Feed.steer(edit self) {
  claim @is_steered()

  // Each new block brings a starving track nearer to its packet, unless it's for an earlier frame.
  claim if @route is some(route) and @starves(route.track.other()) {
    @block_of(route.position) == @block_of(old @cursor) or @is_worth_waiting_for(route.track)
  }

  // No block is read for a later frame by passing over an earlier one.
  claim if @route is some(route) and @is_out_of_turn(route.track) {
    @block_of(route.position) == @block_of(old @cursor)
  }

  @packets[video].repay(edit @spare)
  @packets[audio].repay(edit @spare)
  @route = routing.choose(@demand(:video), @demand(:audio), @cursor, @spare.size())
  if @route is some(route) {
    @cursor = route.position
    @skip_to_block(@block_of(@cursor))
  }
}

fn Feed.skip_to_block(edit self, block: Size) {
  proved require block * (@options.packets_per_block * packet_size) <= @media.file.size

  if @blocks.earliest() <= block <= @blocks.back {
    @blocks.skip_to(block)
  } else {
    @blocks.flush(block)
    @jumps = counter.one_more(@jumps)
  }
}

fn Feed.demand(self, track: Track) -> Demand {
  packets = @packets[Int(track)]
  timeline = @media.timelines[Int(track)]
  next = timeline.frames.get(packets.back)
  Demand {
    position: next?.position,
    start: next?.start else timeline.duration(),
    is_in_hand: next is some(entry) and @block_of(entry.position) == @block_of(@cursor),
    is_urgent: @is_urgent(track),
    room: packets.free(),
    // Acting before the queue is empty leaves time for a slow read.
    is_low: packets.queued() * 4 < packets.share,
  }
}

// Returns whether a track's next packet can't wait for the other's earlier frames to play.
fn Feed.is_urgent(self, track: Track) -> Bool {
  @is_needed_for_priming(track) or @is_too_slow_to_wait(track)
}

fn Feed.is_needed_for_priming(self, track: Track) -> Bool {
  @packets[Int(track)].back < @first_frames[Int(track)] + @options.prime_frames
}

// Returns whether the other track has filled every buffer that it can get, and they take less time
// to play than this track's next frame takes to decode. That frame would be late if it waited.
fn Feed.is_too_slow_to_wait(self, track: Track) -> Bool {
  other = @packets[Int(track.other())]
  if other.free() + @spare.size() > 0 { return false }
  frames = @media.timelines[Int(track.other())].frames
  next = frames.get(other.back) else return false

  // The packets before `front` have gone to the decoder, and as many as it has frame buffers may
  // still be waiting to play. The feed can't see those buffers, so it counts them as full.
  oldest = frames[max(other.front - @options.frames, 0)]
  next.start - oldest.start < decode_time(@options, track)
}

// Returns the number of the block that holds the packet at `position`.
fn Feed.block_of(self, position: Size) -> Size {
  claim result * @options.packets_per_block <= position < (result + 1) * @options.packets_per_block

  position / @options.packets_per_block
}

fn Feed.block_size(self) -> Int { @options.packets_per_block * packet_size }
