import ./clip { Clip }
import ./media { video }

// Pictures last 40 ms, and one in 50 is self-contained.
fn pictures_of(length: Duration) -> Timeline { Clip { length }.media().timelines[video] }

// Presents pictures until the drag is at rest, and returns their numbers.
fn Drag.rest(edit self, pictures: Timeline) -> List<Size> {
  require if @wanted is some(wanted) { wanted < pictures.frames.size }

  var shown = List<Size>()
  while @under_way is some(picture) {
    shown.push(picture)
    @advance(pictures)
  }

  shown
}

// Returns the picture that's under way after a drag has rested at 132, and then made two moves.
fn after_moves(first: Size, second: Size, progress: Progress) -> Size? {
  pictures = pictures_of(10s)
  var drag = Drag.new(pictures, 132 * 40ms)
  _ = drag.rest(pictures)
  drag.move(pictures, first * 40ms, :decoding(133))
  drag.move(pictures, second * 40ms, progress)
  drag.under_way
}

test "a drag begins with the stand-in, and shows it once if it's the wanted picture" {
  pictures = pictures_of(10s)
  var between = Drag.new(pictures, 5_300ms), at_key = Drag.new(pictures, 6s)
  expect between.rest(pictures) == [100, 132] and at_key.rest(pictures) == [150]
}

test "past the last picture it wants that one, and without pictures it's at rest" {
  pictures = pictures_of(each(0s, 10s))
  var drag = Drag.new(pictures, each(10s, 1h))
  expect drag.rest(pictures) == if pictures.frames.is_empty() { [] } else { [200, 249] }
}

test "a stand-in only comes if it's strictly nearer than the picture on screen" {
  expect after_moves(132, 132, :decoding(133)) is none
  expect after_moves(132, 149, :decoding(133)) == 149
  expect after_moves(132, 151, :decoding(133)) == 150
  expect after_moves(132, 116, :decoding(133)) == 116
  expect after_moves(132, 115, :decoding(133)) == 100
}

test "no move cancels a stand-in, or a picture that the output has" {
  second = each(0, 120, 132, 149, 150, 249)
  expect after_moves(210, second, :decoding(200)) == 200
  expect after_moves(130, second, :offered) == 130
}

test "an exact picture only gives way to a stand-in, or to one that's on the way to it" {
  expect after_moves(130, 210, :decoding(120)) == 200
  expect after_moves(130, 120, :decoding(120)) == 120
  expect after_moves(130, each(119, 131, 132, 133), :decoding(120)) == 130
}

test "the moves that are made meanwhile collapse into the newest" {
  pictures = pictures_of(10s)
  var drag = Drag.new(pictures, 5_300ms)
  for time in [1s, 9s, 3s] { drag.move(pictures, time, :decoding(100)) }
  expect drag.rest(pictures) == [100, 75]
}
