// A lane joins two stages. It's a queue together with the pool of buffers that it's filled from,
// so the queue is full when the pool is empty.
//
// A stage gets its empty buffer before it starts work, and so never waits for room while it holds
// one. Buffers move between pool, stage and queue, and are never copied.

import ./counter
import ./options { Count }

// A buffer that a stage is working on. The compiler refuses code that drops or copies one, so every
// path through a stage has to hand it back to a lane.
pub unique type Buffer {
  pub bytes: List<u8>,
  pub readonly number: Size,   // the block or frame that it's for
  pub readonly flushes: Size,  // how often its lane had been flushed when it was handed out
} must finish

// What a lane remembers of a buffer that it has handed out.
pub data Label { number: Size, flushes: Size }

pub fn Buffer.label(self) -> Label { Label { number: @number, flushes: @flushes } }

// Jobs can't be copied, so it takes one from another pipeline, or one that was rebuilt, to get
// here.
pub fn wrong_job() -> never { panic("a stage handed back a job that it wasn't given") }

type Filled { bytes: List<u8>, number: Size, flushes: Size }

// Free buffers.
pub type Pool { buffers: List<List<u8>> }

pub fn Pool.new(count: Size, buffer_size: Size) -> Pool {
  claim result.size() == count

  Pool { buffers: List.filled_by(count, _ => List.filled(buffer_size, u8(0))) }
}

pub fn Pool.size(self) -> Size { @buffers.size }

fn Pool.add(edit self, take bytes: List<u8>) { @buffers.push(bytes) }

fn Pool.remove(edit self) -> List<u8> { @buffers.pop() else panic("the pool is empty") }

pub type Lane {
  pool: Pool,
  queue: Deque<Filled> = Deque(),
  pub readonly share: Count,  // how many buffers are its own
  pub readonly borrowed: Size = 0,
  pub readonly filling: Label? = none,   // what the stage that fills this lane is holding
  pub readonly emptying: Label? = none,  // what the stage that empties it is holding
  pub readonly flushes: Size = 0,
  pub readonly front: Size = 0,  // the number of the next buffer to come out
  pub readonly back: Size = 0,   // the number of the next buffer to be filled
}
  // No buffer is lost or made up.
  claim @pool.size() + @queue.size + @in_use() == @share + @borrowed
  // Nothing from before a flush is ever in the queue.
  claim every filled in @queue { filled.flushes == @flushes }
  // Each number from the front up to the back is queued, in order, or is being filled.
  claim every at, filled in @queue { filled.number == @front + at }
  claim @front + @queue.size + Int(is_coming(@filling, @flushes, @front)) == @back
  // A buffer that's out is either stale, or is where its stage took it from.
  claim @filling is none or @filling != @emptying
  claim if @filling is some(label) {
    label.flushes < @flushes or (label.flushes == @flushes and label.number + 1 == @back)
  }
  claim if @emptying is some(label) {
    label.flushes < @flushes or (label.flushes == @flushes and label.number < @front)
  }
  claim every pub method except [flush] { @flushes == old @flushes }

spec fn is_coming(filling: Label?, flushes: Int, front: Int) -> Bool {
  filling is some(label) and label.flushes == flushes and label.number >= front
}

pub fn Lane.new(share: Count, buffer_size: Size) -> Lane {
  Lane { pool: Pool.new(share, buffer_size), share }
}

pub fn Lane.free(self) -> Size { @pool.size() }

pub fn Lane.queued(self) -> Size { @queue.size }

// How many buffers stages are holding.
pub spec fn Lane.in_use(self) -> Int { Int(@filling is not none) + Int(@emptying is not none) }

// Whether the queue is empty, and any buffer that's out is stale.
pub spec fn Lane.is_drained(self) -> Bool {
  @queue.size == 0 and @filling?.flushes != @flushes and @emptying?.flushes != @flushes
}

// Returns the number of the buffer at the front of the queue.
pub fn Lane.next_number(self) -> Size? { (try @queue.first()).number }

// Returns the first number that can still come out, which may be one that's yet to be put back.
pub fn Lane.earliest(self) -> Size {
  if @emptying is some(label) and @wants(label, :front) { label.number } else { @front }
}

// Hands a free buffer, with the next number, to the stage that fills this lane.
pub fn Lane.take_empty(edit self) -> Buffer {
  require @free() > 0
  proved require @filling is none
  proved require @back < 1 << 56  // The next number has to be a Size too.
  claim never panics
  claim result.number == old @back and @back == old @back + 1

  number = @back
  @back += 1
  @filling = Label { number, flushes: @flushes }
  Buffer { bytes: @pool.remove(), number, flushes: @flushes }
}

// Hands the front of the queue to the stage that empties this lane.
pub fn Lane.take_next(edit self) -> Buffer {
  require @queued() > 0
  proved require @emptying is none
  claim result.flushes == @flushes
  claim result.number == old @front and @front == old @front + 1

  Filled { bytes, number, flushes } = @queue.pop_front() else panic("the queue is empty")
  @front += 1
  @emptying = Label { number, flushes }
  Buffer { bytes, number, flushes }
}

// Where a stage puts a buffer that it's done with. The stage that fills a lane uses the back, and
// the one that empties it uses the front or the pool.
pub type Destination = back | front | pool

// Takes a buffer back from a stage. One that a flush or a skip has overtaken goes to the pool
// whatever was asked.
pub fn Lane.put(edit self, take buffer: Buffer, to: Destination) {
  spec was_skipped = (old buffer).number + Int(to is :front) < old @front
  claim @in_use() == old @in_use() - 1
  claim @queued()
    == old @queued() + Int(to is not :pool and old buffer.flushes == @flushes and not was_skipped)

  is_wanted = @wants(buffer.label(), to)
  handed_out = if to is :back { @filling.take() } else { @emptying.take() }
  if handed_out != buffer.label() { wrong_job() }

  Buffer { bytes, number, flushes } = take buffer
  match if is_wanted { to } else { Destination.pool } {
    :back => @queue.push_back(Filled { bytes, number, flushes })
    :front => {
      @queue.push_front(Filled { bytes, number, flushes })
      @front = number
    }
    :pool => @pool.add(bytes)
  }
}

// Returns whether a buffer that's out still belongs at that end of the queue.
fn Lane.wants(self, label: Label, end: Destination) -> Bool {
  label.flushes == @flushes and label.number >= if end is :front { @front - 1 } else { @front }
}

// Drops the buffers that come before `number`.
pub fn Lane.skip_to(edit self, number: Size) {
  require number <= @back
  claim @front == max(old @front, number)
  claim @queued() == max(old @queued() - (@front - old @front), 0)
  claim @back == old @back and @filling == old @filling and @emptying == old @emptying

  while @front < number {
    if take @queue.pop_front() is some(filled) { @pool.add(filled.bytes) }
    @front += 1
  }
}

// Empties the queue, and numbers the next buffers from `start`. That makes the buffers in stages'
// hands stale.
pub fn Lane.flush(edit self, start: Size) {
  claim @queued() == 0 and @flushes == old @flushes + 1
  claim @front == start and @back == start
  claim @filling == old @filling and @emptying == old @emptying
  claim @borrowed == old @borrowed and @share == old @share

  while take @queue.pop_front() is some(filled) { @pool.add(filled.bytes) }

  @flushes = counter.one_more(@flushes)
  @front = start
  @back = start
}

pub fn Lane.borrow(edit self, edit spare: Pool) {
  require spare.size() > 0
  claim @free() == old @free() + 1
  claim @borrowed + spare.size() == old @borrowed + old spare.size()

  @pool.add(spare.remove())
  @borrowed += 1
}

// Returns as much of what was borrowed as is free.
pub fn Lane.repay(edit self, edit spare: Pool) {
  claim @borrowed == 0 or @free() == 0
  claim @borrowed + spare.size() == old @borrowed + old spare.size()

  while @borrowed > 0 and @pool.size() > 0 {
    spare.add(@pool.remove())
    @borrowed -= 1
  }
}
