const finished = Demand {
  position: none,
  start: 0s,
  is_in_hand: false,
  is_urgent: true,
  room: 1,
  is_low: true,
}

fn starving(position: Size) -> Demand { Demand { ..finished, position } }

fn content(position: Size) -> Demand { Demand { ..starving(position), is_low: false } }

fn full(position: Size) -> Demand { Demand { ..content(position), room: 0 } }

fn to(track: Track, position: Size) -> Route { Route { track, position } }

test "the splitter follows the file, and waits at a full queue" {
  expect choose(content(5), starving(6), 4, 9) == to(:video, 5)
  expect choose(content(6), content(5), 4, 9) == to(:audio, 5)
  expect choose(full(5), content(6), 4, 9) is none
  expect choose(full(5), finished, 4, 9) is none
  expect choose(finished, finished, 4, 9) is none
}

test "a full queue borrows if that will reach the starving track, and is passed over if not" {
  expect choose(full(5), starving(14), 4, 9) == to(:video, 5)
  expect choose(full(5), starving(15), 4, 9) == to(:audio, 15)
}

test "the splitter only goes back for a track that starves, or is the last one left" {
  expect choose(content(5), content(90), 89, 9) == to(:audio, 90)
  expect choose(content(5), full(90), 89, 9) is none
  expect choose(starving(5), full(90), 89, 9) == to(:video, 5)
  expect choose(content(5), finished, 89, 9) == to(:video, 5)
}

test "a track with room gives way to a starving one whose frame is earlier and out of reach" {
  later = Demand { ..each(content(5), starving(5)), start: 1s, room: 3 }
  expect choose(later, starving(each(2, 18)), 4, 9)?.track == :audio
  expect choose(later, starving(17), 4, 9) == to(:video, 5)
  expect choose(later, content(18), 4, 9) == to(:video, 5)
  expect choose(later, Demand { ..starving(18), start: 1s }, 4, 9) == to(:video, 5)
  expect choose(Demand { ..later, is_in_hand: true }, starving(18), 4, 9) == to(:video, 5)
}

fn patient(position: Size) -> Demand { Demand { ..starving(position), is_urgent: false } }

test "a packet that isn't urgent waits for earlier frames, which borrow all that they can" {
  expect choose(full(5), patient(90), 4, 1) == to(:video, 5)
  expect choose(full(5), patient(90), 4, 0) is none
  expect choose(Demand { ..full(5), start: 1s }, patient(90), 4, 1) == to(:audio, 90)
}

test "the splitter goes back for an earlier frame as soon as it has finished its block" {
  expect choose(content(5), patient(90), 89, 9) == to(:video, 5)
  expect choose(content(5), Demand { ..patient(90), is_in_hand: true }, 89, 9) == to(:audio, 90)
}
