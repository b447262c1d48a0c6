test "a run of packets decodes to its contents" (stale: u64, contents: List<u64>) {
  var decoder = Decoder { previous: stale }, previous: u64? = none
  for content in contents {
    expect decoder.decode(encode(content, previous)) == content
    previous = content
  }
}

test "a packet that isn't self-contained is garbled without the one before it" {
  var decoder = Decoder.new()
  expect decoder.decode(encode(12, 5)) != 12
}

test "a frame of any size is filled to its end" (content: u64, size: u8) {
  var frame = List.filled(size, u8(0))
  render(content, edit frame)
  for at, byte in frame { expect byte == content.le_bytes()[at % 8] }
}
