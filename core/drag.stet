// Decides which picture a drag shows next. Pictures are known here by their numbers.
//
// One picture is under way at a time, and the next is chosen for the newest move once it's on
// screen. A self-contained one is cheap, and is always seen through. So however fast the moves
// come, they can't keep the screen from changing.

import ./media { Timeline }

pub type Drag {
  pub readonly wanted: Size?,            // none if there are no pictures
  pub readonly on_screen: Size? = none,  // the picture that this drag last presented
  pub readonly under_way: Size?,         // the picture that it presents next, or none at rest
}

pub fn Drag.new(pictures: Timeline, time: Duration) -> Drag {
  wanted = wanted_at(pictures, time)
  Drag { wanted, under_way: next_picture(pictures, wanted, none) }
}

// How far the picture that's under way has got.
pub type Progress =
  | decoding(next_packet: Size)
  | offered  // The output has it.

pub fn Drag.move(edit self, pictures: Timeline, time: Duration, progress: Progress) {
  @wanted = wanted_at(pictures, time)
  next = next_picture(pictures, @wanted, @on_screen) else return
  if @under_way is some(current) and not replaces(pictures, next, current, progress) { return }
  @under_way = next
}

// Records that the picture that was under way has been presented.
pub fn Drag.advance(edit self, pictures: Timeline) {
  require @under_way is not none

  @on_screen = @under_way
  @under_way = next_picture(pictures, @wanted, @on_screen)
}

fn wanted_at(pictures: Timeline, time: Duration) -> Size? {
  if pictures.frames.is_empty() { return none }
  min(pictures.frame_at(time), pictures.frames.size - 1)
}

// Returns the wanted picture or its stand-in, or none if there's nothing more to show.
fn next_picture(pictures: Timeline, wanted: Size?, on_screen: Size?) -> Size? {
  if wanted == on_screen { return none }
  exact = try wanted
  stand_in = pictures.key_before(exact)
  if on_screen is some(shown) and (exact - shown).abs() <= exact - stand_in {
    exact
  } else {
    stand_in
  }
}

// Returns whether to give up `current` for `next`. A self-contained picture is always a stand-in,
// if only for itself.
fn replaces(pictures: Timeline, next: Size, current: Size, progress: Progress) -> Bool {
  :decoding(next_packet) = progress else return false
  if pictures.frames[current].is_key { return false }
  pictures.frames[next].is_key or next_packet <= next < current
}
