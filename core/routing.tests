fn full(position: Size) -> Demand { Demand { position, has_room: false, is_low: false } }

fn content(position: Size) -> Demand { Demand { position, has_room: true, is_low: false } }

fn starving(position: Size) -> Demand { Demand { position, has_room: true, is_low: true } }

const finished = Demand { position: none, has_room: true, is_low: true }

fn to(track: Track, position: Size) -> Route { Route { track, position } }

test "the splitter follows the file, and waits at a full queue" {
  expect choose(content(5), starving(6), 4, 9) == to(:video, 5)
  expect choose(content(6), content(5), 4, 9) == to(:audio, 5)
  expect choose(full(5), content(6), 4, 9) is none
  expect choose(full(5), finished, 4, 9) is none
  expect choose(finished, finished, 4, 9) is none
}

test "a full queue borrows if that will reach the starving track, and is passed over if not" {
  expect choose(full(5), starving(14), 4, 9) == to(:video, 5)
  expect choose(full(5), starving(15), 4, 9) == to(:audio, 15)
}

test "the splitter only goes back for a track that starves, or is the last one left" {
  expect choose(content(5), content(90), 89, 9) == to(:audio, 90)
  expect choose(content(5), full(90), 89, 9) is none
  expect choose(starving(5), full(90), 89, 9) == to(:video, 5)
  expect choose(content(5), finished, 89, 9) == to(:video, 5)
}
