import ./helpers {
  after, facing_doors, nias_hall, perform, robs_kitchen, suite_cell, two_doors, walk_on,
}
import ./plan_file

const three_rooms = """
  map
  #######
  #.#.#.#
  #+#+#/#
  1@....#
  #######
  end
  exit 1 Stairs
  """

test "a step takes a second, and one into a wall takes none" {
  var walk = after(">.")
  expect walk.act(:step(:south)) fails :obstacle
  expect walk.time() == 2 and walk.now().warden == suite_cell(2, 4)
}

test "one step opens a door, and the next goes through it" {
  expect after(">^").now().warden == suite_cell(2, 4)
  expect not after(">^").now().shut_since.has(suite_cell(2, 3))
  expect after(">^^").now().warden == suite_cell(2, 3)
}

test "a door is shut from beside it" {
  expect after(">^s").now().shut_since.get(suite_cell(2, 3)) == 3
  expect after(each(">s", ">^^s", ">^>s")) fails :no_open_door
}

test "s shuts only the door behind her, even after a wait, and another s shuts the next" {
  expect walk_on(two_doors, "<<s").now().shut_since == Map.of_pairs([(11, 3)])
  var walk = walk_on(two_doors, "<<.s")
  expect walk.now().shut_since == Map.of_pairs([(11, 4)])
  walk.act(:shut_door)
  expect walk.now().shut_since == Map.of_pairs([(11, 4), (9, 5)])
  expect walk.act(:shut_door) fails :no_open_door
  expect walk.time() == 5
}

test "among four open doors, s takes the one that she came out of, and then goes clockwise" {
  (north, east, south, west) = (7, 13, 17, 11)
  (keys, order) = each(
    ("", [north, east, south, west]),
    ("><", [east, north, south, west]),
    ("><v^", [south, north, east, west]),
    ("<>s<", [west, north, east, south]),
  )
  walk = walk_on("map\n#####\n##/##\n1/@/#\n##/##\n#####\nend\nexit 1 Stairs", "{keys}ssss")
  shut_since = walk.now().shut_since
  expect shut_since.keys().sorted_by(door => shut_since[door]) == order
}

test "stepping onto an exit ends the drill" {
  expect after("<").ending == :left(0)
  expect after("<.") fails :over
}

test "a room is unseen until she looks in" {
  expect after(">").sweep.status(suite_cell(2, 1)) is :unseen
  expect after(">^").sweep.status(suite_cell(2, 1)) is :clear
}

test "the hall is doubtful while she's in one room and hasn't checked the other" {
  expect after(">^^^>>..").sweep.status(suite_cell(6, 4)) is :doubtful
}

test "a look at a room's shut door clears it again, but not at an open one" {
  // She checks the first room, and then shuts herself in the second. The third is unseen.
  (shut, expected) = each(("s", Status.clear), ("", Status.doubtful))
  var walk = Drill.new(plan_file.parse(three_rooms), 1)
  perform(edit walk, "^^v{shut}>>^^^s..........")
  expect walk.sweep.status(8) is :doubtful
  perform(edit walk, "vvv")
  expect walk.sweep.status(8) == expected
}

test "an exit can be used until the second that it's blocked" {
  expect after("..<", "block 1 at 0:03").ending == :left(0)
  expect after("...<", "block 1 at 0:03") fails :blocked_exit
}

test "the drill ends when the last exit is blocked" {
  blocks = "block 1 at 0:03\nblock 2 at 0:00"
  expect after("..", blocks).ending is none
  expect after("...", blocks).ending == :trapped
  expect after("..<", blocks).ending == :left(0)
}

test "a door can't be shut on someone" {
  var walk = after(">", "person k leaves Ann")
  while walk.now().people[0].cell != suite_cell(2, 3) { walk.act(:wait) }
  expect walk.act(:shut_door) fails :doorway_in_use
}

test "someone in one doorway doesn't stop her shutting another" {
  var walk = walk_on(facing_doors, "ddcs")
  expect walk.now().shut_since == Map.of_pairs([(30, 4)])
  expect walk.act(:shut_door) fails :doorway_in_use
  expect walk.time() == 4
}

test "before she has moved, s shuts only the north door" {
  expect walk_on(facing_doors, "s").now().shut_since.keys() == [16]
}

test "she can direct only those she can see, within five cells" {
  expect after(">d", "person k waits Ann") fails :nobody_near
  expect after(">>>>>d", "person @ waits Ann").events == [(6, :directed(0, 0))]
  expect after(">>>>>>d", "person @ waits Ann") fails :nobody_near
}

// The order of `shut_since` depends on which doors have been opened out of her sight.
test "doors that she finds open together are reported in the order of the map" {
  rooms = three_rooms.replace("#.#.#.#", "#.#a#b#").replace("/", "+")
  var walk = Drill.new(plan_file.parse("{rooms}\nperson a leaves Al\nperson b leaves Bo"), 1)
  perform(edit walk, "^^^s{".".repeat(60)}vvv")
  expect walk.events.map(((_, event)) => event) == [:found_open(17), :found_open(19)]
  expect walk.events[0].0 == walk.events[1].0
}

fn reports(walk: Drill) -> List<Second?> { walk.now().people.map(person => person.reported_at) }

test "she can report someone once, after they've refused, while she sees them" {
  expect reports(walk_on(robs_kitchen, each(">>dc", ">>dcds<<"))) == [4]
  expect walk_on(robs_kitchen, each(">>c", ">>dcc", ">>dsc")) fails :nobody_to_report
}

test "she can report someone at a refuge from any distance, but not on their way to it" {
  expect walk_on(nias_hall, each("c", "dc")) fails :nobody_to_report
  expect reports(walk_on(nias_hall, "d.c")) == [3]
  expect reports(walk_on(nias_hall, "d>>>>>c")) == [7]
}

test "one call reports everyone in sight who is staying inside, whatever their habit" {
  people = "person k waits Ann\nperson @ refuses Bo\nperson s refuses Cy"
  walk = after(">^dc", "{people}\nblock 1 at 0:04\nblock 2 at 0:09")
  expect reports(walk) == [4, 4, none]
}

test "a later call leaves an earlier report as it was" {
  expect reports(after("dc>^dc", "person k refuses Ann\nperson @ refuses Bo")) == [6, 2]
}

test "a report lapses when that person moves, and not just because they're directed" {
  expect reports(walk_on(nias_hall, each("d.c..", "d.cd.."))) == [3]
  expect reports(walk_on("{nias_hall}\nblock 2 at 0:50", "d.c..d")) == [3]
  expect reports(walk_on(nias_hall, "d.c..d")) == [none]
  expect walk_on(nias_hall, "d.c..d>>>>>.c") fails :nobody_to_report
  expect reports(walk_on(nias_hall, "d.c..d>>>>>..c")) == [14]
}

test "a room counts as clear with a reported person in it, even out of her sight" {
  expect walk_on(robs_kitchen, ">>d").clear_rooms(3) == 1
  walk = walk_on(robs_kitchen, ">>dcs<")
  expect walk.clear_rooms(each(4, 5, 6)) == 2
  expect walk.statuses[6][12..15] == [:clear, :reported, :clear]
}

test "a cell still counts if someone unreported shares it with someone reported" {
  walk = walk_on("{nias_hall}\nperson W refuses Rob", "dc")
  expect reports(walk) == [none, 2] and walk.now().people.all(person => person.cell == 12)
  expect walk.sweep.status(12) is :doubtful and walk.clear_rooms(2) == 0
}
