fn Lane.fill(edit self) {
  var buffer = @take_empty()
  buffer.bytes[0] = u8(buffer.number)
  @put(buffer, :back)
}

test "buffers come out in order, and one that's put back comes out again" {
  var lane = Lane.new(2, 1)
  lane.flush(7)
  lane.fill()
  lane.fill()
  expect lane.free() == 0

  lane.put(lane.take_next(), :front)
  for number in 7..=8 {
    buffer = lane.take_next()
    expect buffer.number == number and buffer.bytes == [u8(number)]
    lane.put(buffer, :pool)
  }

  expect lane.free() == 2 and lane.next_number() is none
}

test "a buffer that was out during a flush can't get into the queue" {
  var lane = Lane.new(2, 1)
  lane.fill()
  to = each(Destination.all)
  stale = if to is :back { lane.take_empty() } else { lane.take_next() }
  lane.flush(each(0..3))
  lane.put(stale, to)
  expect lane.queued() == 0 and lane.free() == 2
}

test "borrowed space goes back as soon as it's free" {
  var lane = Lane.new(1, 1), spare = Pool.new(2, 1)
  lane.fill()
  lane.borrow(edit spare)
  lane.fill()
  lane.repay(edit spare)
  expect lane.borrowed == 1 and spare.size() == 1

  lane.put(lane.take_next(), :pool)
  lane.repay(edit spare)
  expect lane.borrowed == 0 and spare.size() == 2 and lane.free() == 0
}

test "a skip drops the buffers that it passes, even those that are out" {
  var lane = Lane.new(3, 1)
  lane.fill()
  lane.fill()
  first = lane.take_next()
  third = lane.take_empty()
  lane.skip_to(3)
  lane.put(first, :front)
  lane.put(third, :back)
  expect lane.free() == 3

  lane.fill()
  expect lane.next_number() == 3
}
