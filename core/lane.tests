fn Lane.fill(edit self, number: Size) {
  var buffer = @take_empty(number)
  buffer.bytes[0] = u8(number)
  @put(buffer, :back)
}

test "buffers come out in order, and one that's put back comes out again" {
  var lane = Lane.new(2, 1)
  lane.fill(7)
  lane.fill(8)
  expect lane.free() == 0

  lane.put(lane.take_next(), :front)
  for number in 7..=8 {
    buffer = lane.take_next()
    expect buffer.number == number and buffer.bytes == [u8(number)]
    lane.put(buffer, :pool)
  }

  expect lane.free() == 2 and lane.next_number() is none
}

test "a buffer that was out during a flush can't get into the queue" {
  var lane = Lane.new(2, 1)
  lane.fill(1)
  to = each(Destination.all)
  stale = if to is :back { lane.take_empty(2) } else { lane.take_next() }
  lane.flush()
  lane.put(stale, to)
  expect lane.queued() == 0 and lane.free() == 2
}

test "borrowed space goes back as soon as it's free" {
  var lane = Lane.new(1, 1), spare = Pool.new(2, 1)
  lane.fill(1)
  lane.borrow(edit spare)
  lane.fill(2)
  lane.repay(edit spare)
  expect lane.borrowed == 1 and spare.size() == 1

  lane.put(lane.take_next(), :pool)
  lane.repay(edit spare)
  expect lane.borrowed == 0 and spare.size() == 2 and lane.free() == 0
}
