// The front of the pipeline: what the reader and the splitter do next, and the lanes that they
// fill.

import ./codec { packet_size }
import ./lane { Buffer, Lane, Pool }
import ./media { Media, Track }
import ./options { Count, Options }
import ./routing { Demand, Route }

pub type Feed {
  pub readonly media: Frozen<Media>,
  packets_per_block: Count,
  pub readonly blocks: Lane,
  pub readonly packets: [Lane; 2],  // by track
  pub readonly spare: Pool,
  pub readonly spare_total: Size,
  // Each block from first_block up to next_block is queued, or is in a stage's hands.
  first_block: Size = 0,
  next_block: Size = 0,
  next_frame: [Size; 2] = [0, 0],  // for each track, the frame whose packet is to be split next
  cursor: Size = 0,
  route: Route? = none,
  pub readonly jumps: Size = 0,  // how often the reader was sent elsewhere, apart from seeks
  pub readonly most_borrowed: Size = 0,
}
  // Every spare buffer is in its pool, or is counted by the lane that borrowed it.
  claim @spare.size() + @packets[0].borrowed + @packets[1].borrowed == @spare_total
  claim @blocks.borrowed == 0
  // The splitter holds a block together with one packet, or else nothing.
  claim Int(@blocks.emptying is not none)
    == Int(@packets[0].filling is not none) + Int(@packets[1].filling is not none)

pub fn Feed.new(take media: Frozen<Media>, options: Options) -> Feed {
  var feed = Feed {
    media,
    packets_per_block: options.packets_per_block,
    blocks: Lane.new(options.blocks, options.packets_per_block * packet_size),
    packets: [Lane.new(options.packets, packet_size), Lane.new(options.packets, packet_size)],
    spare: Pool.new(options.spare_packets, packet_size),
    spare_total: options.spare_packets,
  }

  feed.steer()
  feed
}

// Drops all that's queued, and starts each track again at the self-contained frame that it needs to
// reach `time`.
pub fn Feed.restart(edit self, time: Duration) {
  claim @blocks.queued() == 0 and @packets[0].queued() == 0 and @packets[1].queued() == 0
  claim if time >= 0s { @starts_for(time) }

  @blocks.flush()
  @cursor = @media.file.size / packet_size
  for slot in 0..2 {
    @packets[slot].flush()
    timeline = @media.timelines[slot]
    @next_frame[slot] = timeline.key_for(time)
    if timeline.frames.get(@next_frame[slot]) is some(key) { @cursor = min(@cursor, key.position) }
  }

  @first_block = @cursor / @packets_per_block
  @next_block = @first_block
  @steer()
}

pub spec fn Feed.starts_for(self, time: Duration) -> Bool {
  every slot in 0..2 { @media.timelines[slot].is_key_for(@next_frame[slot], time) }
}

// The reader's job is to copy `size` bytes of the file, from `offset` on, into a block.
pub unique data Read { block: Buffer, offset: Size, size: Size } must finish

pub fn Read.perform(edit self, media: Media) {
  @block.bytes[..@size].copy_from(media.file[@offset..@offset + @size])
}

pub fn Feed.can_read(self) -> Bool {
  if @blocks.filling is not none { return false }
  is_wanted = Track.all.any(track => @demand(track).position is not none)
  is_wanted and @blocks.free() > 0 and @next_block * @block_size() < @media.file.size
}

pub fn Feed.start_read(edit self) -> Read? {
  if not @can_read() { return none }
  offset = @next_block * @block_size()
  block = @blocks.take_empty(@next_block)
  @next_block += 1
  Read { block, offset, size: min(@block_size(), @media.file.size - offset) }
}

pub fn Feed.finish_read(edit self, take job: Read) {
  Read { block, .. } = take job
  @blocks.put(block, :back)
  @steer()
}

// The splitter's job is to copy one packet out of a block, where it starts at `offset`.
pub unique data Split { block: Buffer, offset: Size, track: Track, packet: Buffer } must finish

pub fn Split.perform(edit self) {
  @packet.bytes.copy_from(@block.bytes[@offset..@offset + packet_size])
}

pub fn Feed.can_split(self) -> Bool {
  if @blocks.emptying is not none { return false }
  @route is some(route) and @blocks.next_number() == route.position / @packets_per_block
}

pub fn Feed.start_split(edit self) -> Split? {
  if not @can_split() { return none }
  Route { track, position } = try @route.take()
  slot = Int(track)
  if @packets[slot].free() == 0 {
    @packets[slot].borrow(edit @spare)
    @most_borrowed = max(@most_borrowed, @spare_total - @spare.size())
  }

  packet = @packets[slot].take_empty(@next_frame[slot])
  @next_frame[slot] += 1
  offset = position % @packets_per_block * packet_size
  Split { block: @blocks.take_next(), offset, track, packet }
}

pub fn Feed.finish_split(edit self, take job: Split) {
  Split { block, track, packet, .. } = take job
  @blocks.put(block, :front)  // It may hold the next packet too.
  @packets[Int(track)].put(packet, :back)
  @steer()
}

// Hands a track's next packet to its decoder.
pub fn Feed.take_packet(edit self, track: Track) -> Buffer {
  require @packets[Int(track)].queued() > 0
  proved require @packets[Int(track)].emptying is none

  packet = @packets[Int(track)].take_next()
  @steer()
  packet
}

pub fn Feed.release_packet(edit self, track: Track, take packet: Buffer) {
  @packets[Int(track)].put(packet, :pool)
  @steer()
}

// Chooses the splitter's next packet, and points the reader at it. This has to follow every change
// that could affect the choice.
fn Feed.steer(edit self) {
  @packets[0].repay(edit @spare)
  @packets[1].repay(edit @spare)
  @route = routing.choose(@demand(:video), @demand(:audio), @cursor, @spare.size())
  if @route is some(route) {
    @cursor = route.position
    @skip_to_block(@cursor / @packets_per_block)
  }
}

fn Feed.skip_to_block(edit self, block: Size) {
  if block < @first_block or block > @next_block {
    @blocks.flush()
    @next_block = block
    @jumps += 1
  }

  @first_block = block
  while @blocks.next_number() is some(front) and front < block { @blocks.drop_next() }
}

fn Feed.demand(self, track: Track) -> Demand {
  packets = @packets[Int(track)]
  Demand {
    position: @media.timelines[Int(track)].frames.get(@next_frame[Int(track)])?.position,
    has_room: packets.free() > 0,
    // Acting before the queue is empty leaves time for a slow read.
    is_low: packets.queued() * 4 < packets.share,
  }
}

fn Feed.block_size(self) -> Int { @packets_per_block * packet_size }
