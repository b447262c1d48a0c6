// A simulated codec. It compresses nothing, but it has the property that makes seeking hard: most
// packets only hold the difference from the frame before, so decoding from the wrong place gives
// the wrong content.

pub const packet_size = 16

// Where a packet keeps its payload. Its first byte says whether it's self-contained.
const payload_at = 8

// Writes a packet for `content`. Without a previous frame to refer to, it's self-contained.
pub fn encode(content: u64, previous: u64?) -> [u8; packet_size] {
  var packet = [u8(0); packet_size]
  packet[0] = if previous is none { 1 } else { 0 }
  packet.store_le64(payload_at, if previous is some(base) { content ^ base } else { content })
  packet
}

pub type Decoder { previous: u64 = 0 }

pub fn Decoder.new() -> Decoder { Decoder {} }

// Returns the content of a packet. Unless the packet is self-contained, that's only right if the
// last call was given the packet before it.
pub fn Decoder.decode(edit self, packet: [u8]) -> u64 {
  require packet.size == packet_size

  payload = packet.load_le64(payload_at)
  @previous = if packet[0] == 1 { payload } else { @previous ^ payload }
  @previous
}

// Returns the content of the last packet again.
pub fn Decoder.repeat(self) -> u64 { @previous }

// Fills a frame's buffer with copies of its content, as a stand-in for pixels or samples.
pub fn render(content: u64, edit frame: [u8]) {
  whole = frame.size - frame.size % 8
  for at in 0..whole by 8 { frame.store_le64(at, content) }
  frame[whole..].copy_from(content.le_bytes()[..frame.size - whole])
}
