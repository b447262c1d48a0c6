// Decides which picture a drag shows next. Pictures are known here by their numbers.
//
// One picture is under way at a time, and the next is chosen for the newest move once it's on
// screen. A self-contained one is cheap, and is always seen through. So however fast the moves
// come, they can't keep the screen from changing.

import ./media { Timeline }

pub type Drag {
  pub readonly wanted: Size?,            // none if there are no pictures
  pub readonly on_screen: Size? = none,  // the picture that this drag last presented
  pub readonly under_way: Size?,         // the picture that it presents next, or none at rest
}
  // It only rests on the wanted picture, and never presents one twice running.
  claim if @under_way is none { @on_screen == @wanted } else { @under_way != @on_screen }
  claim @under_way is none or @wanted is not none

// Whether the wanted picture contains `time`, or is the last one if they've ended by then, and any
// that's under way or on screen exists.
pub spec fn Drag.is_for(self, pictures: Timeline, time: Duration) -> Bool {
  count = pictures.frames.size
  wanted = @wanted else return count == 0
  wanted < count
    and (@under_way else wanted) < count
    and (@on_screen else wanted) < count
    and pictures.frames[wanted].start <= time
    and (time < pictures.frames[wanted].end or wanted == count - 1)
}

// Whether `under_way` is what the newest move calls for, given what's on screen.
pub spec fn Drag.is_up_to_date(self, pictures: Timeline) -> Bool {
  if @stand_in(pictures) is some(key) { return @under_way == key }
  if @on_screen == @wanted { @under_way is none } else { @under_way == @wanted }
}

// The wanted picture's stand-in, if it's called for.
pub spec fn Drag.stand_in(self, pictures: Timeline) -> Size? {
  wanted = try @wanted
  key = (try pictures.frames.get(wanted)).nearest_key
  shown = @on_screen else return key
  if wanted - key < max(wanted - shown, shown - wanted) { key } else { none }
}

// Whether a move that found the drag as `before` did right by the picture that was under way.
pub spec fn Drag.has_moved_from(
  self,
  before: Drag,
  pictures: Timeline,
  progress: Progress,
) -> Bool {
  if @on_screen != before.on_screen { return false }
  current = before.under_way else return @is_up_to_date(pictures)
  :decoding(next_packet) = progress else return @under_way == current
  if pictures.frames.get(current)?.is_key == true { return @under_way == current }
  if @stand_in(pictures) is some(key) { return @under_way == key }
  @under_way == current
    or (@under_way == @wanted and @wanted is some(wanted) and next_packet <= wanted < current)
}

pub fn Drag.new(pictures: Timeline, time: Duration) -> Drag {
  proved require time >= 0s
  claim result.is_for(pictures, time) and result.is_up_to_date(pictures)
  claim result.on_screen is none

  wanted = wanted_at(pictures, time)
  Drag { wanted, under_way: next_picture(pictures, wanted, none) }
}

// How far the picture that's under way has got.
pub type Progress =
  | decoding(next_packet: Size)
  | offered  // The output has it.

pub fn Drag.move(edit self, pictures: Timeline, time: Duration, progress: Progress) {
  proved require time >= 0s
  proved require if @wanted is some(wanted) { wanted < pictures.frames.size }
  proved require if @under_way is some(current) { current < pictures.frames.size }
  proved require if @on_screen is some(shown) { shown < pictures.frames.size }
  claim @is_for(pictures, time) and @has_moved_from(old self, pictures, progress)

  @wanted = wanted_at(pictures, time)
  next = next_picture(pictures, @wanted, @on_screen) else return
  if @under_way is some(current) and not replaces(pictures, next, current, progress) { return }
  @under_way = next
}

// Records that the picture that was under way has been presented.
pub fn Drag.advance(edit self, pictures: Timeline) {
  proved require @under_way is not none
  proved require @wanted is some(wanted) and wanted < pictures.frames.size
  claim never panics
  claim @on_screen == old @under_way and @wanted == old @wanted and @is_up_to_date(pictures)

  // Once the moves stop, the wanted picture is never more than a stand-in away.
  claim if (old self).is_up_to_date(pictures) { @under_way is none or @under_way == @wanted }

  @on_screen = @under_way
  @under_way = next_picture(pictures, @wanted, @on_screen)
}

fn wanted_at(pictures: Timeline, time: Duration) -> Size? {
  if pictures.frames.is_empty() { return none }
  min(pictures.frame_at(time), pictures.frames.size - 1)
}

// Returns the wanted picture or its stand-in, or none if there's nothing more to show.
fn next_picture(pictures: Timeline, wanted: Size?, on_screen: Size?) -> Size? {
  if wanted == on_screen { return none }
  exact = try wanted
  stand_in = pictures.key_before(exact)
  if on_screen is some(shown) and (exact - shown).abs() <= exact - stand_in {
    exact
  } else {
    stand_in
  }
}

// Returns whether to give up `current` for `next`. A self-contained picture is always a stand-in,
// if only for itself.
fn replaces(pictures: Timeline, next: Size, current: Size, progress: Progress) -> Bool {
  :decoding(next_packet) = progress else return false
  if pictures.frames[current].is_key { return false }
  pictures.frames[next].is_key or next_packet <= next < current
}
