import ./helpers { after, suite_cell }

test "a step takes a second, and one into a wall takes none" {
  var walk = after(">.")
  expect walk.act(:step(:south)) fails :obstacle
  expect walk.time() == 2 and walk.now().warden == suite_cell(2, 4)
}

test "one step opens a door, and the next goes through it" {
  expect after(">^").now().warden == suite_cell(2, 4)
  expect not after(">^").now().shut_since.has(suite_cell(2, 3))
  expect after(">^^").now().warden == suite_cell(2, 3)
}

test "a door is shut from beside it" {
  expect after(">^s").now().shut_since.get(suite_cell(2, 3)) == 3
  expect after(each(">s", ">^^s", ">^>s")) fails :no_open_door
}

test "stepping onto an exit ends the drill" {
  expect after("<").ending == :left(0)
  expect after("<.") fails :over
}
