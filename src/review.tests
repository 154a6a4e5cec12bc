import ./helpers {
  after, closing_hall, facing_doors, long_kitchen, nias_hall, open_kitchen, perform, robs_kitchen,
  suite_cell, two_doors, two_way_hall, walk_on,
}
import ./plan_file

// She checks both rooms and shuts their doors. That's done at 0:16, three steps from an exit.
const full_sweep = ">^^^vvs>>>>>^^vs"

fn said(walk: Drill, topic: Topic) -> List<Text> {
  Review.of(walk).findings
    .filter(finding => finding.topic == topic)
    .map(finding => "{finding.sign()} {finding.text}")
}

test "the review says how the walk ended" {
  expect said(after("<"), :leaving) == ["✓ You left by West stairs at 0:01."]
  expect said(after(">^^^"), :leaving) == ["! You stopped the drill at 0:04, in Kitchen."]
}

test "it names the step that cut her off, and shows the way that she should have gone" {
  walk = after(">>><<<", "block 1 at 0:06\nblock 2 at 0:00")
  expect said(walk, :leaving) == [
    "! At 0:06 every exit was blocked, and you were still in Hall.",
    "! At 0:02 you should have left by West stairs. That was your last chance to get out at all.",
    "! Your step at 0:03 left you without an open exit that you could reach. So did the 3 steps after it.",
  ]
  expect Review.of(walk).findings[1].cells == [3, 2, 1, 0].map(column => suite_cell(column, 4))
}

test "stopping the drill doesn't hide a step that cut her off" {
  expect said(after(">>>", "block 1 at 0:06\nblock 2 at 0:00"), :leaving)
    .has("! Your step at 0:03 left you without an open exit that you could reach.")
}

test "it says when she had to set off to be out in time" {
  expect said(after(">..<<", "time 0:05"), :leaving).size == 1
  expect said(after(">...<<", "time 0:05"), :leaving)[1]
    == "! At 0:03 you should have left by West stairs. That was your last chance to be out by 0:05."
}

test "it says if she stayed on a floor that was clear" {
  expect said(after(full_sweep + ".".repeat(20) + ">>>"), :leaving).size == 1
  expect said(after(full_sweep + ".".repeat(21) + ">>>"), :leaving)[1]
    == "! At 0:16 you should have left by East stairs. The whole floor was clear, and its doors were shut."
}

fn faults(walk: Drill) -> List<Text> {
  Review.of(walk).findings.filter(finding => finding.is_fault).map(finding => finding.text)
}

const idled = "At 0:00 you should have shut 1 door and left by Stairs. The whole floor was clear."
const left_open = "1 door was left open: Unnamed room 1."

test "it says if she idled on a clear floor with a door open" {
  walk = walk_on(open_kitchen, ".".repeat(120) + ">s<<")
  expect said(walk, :leaving)[0] == "✓ You left by Stairs at 2:04."
  expect faults(walk) == [idled]
}

test "she has her door time, her way out and 20 seconds" {
  expect faults(walk_on(open_kitchen, ".".repeat(25) + "<")) == [left_open]
  expect faults(walk_on(open_kitchen, ".".repeat(26) + "<")) == [idled, left_open]
}

test "if she idled after shutting the doors, she's told only that" {
  expect faults(walk_on(open_kitchen, ">s" + ".".repeat(120) + "<<")) == [
    "At 0:02 you should have left by Stairs. The whole floor was clear, and its doors were shut.",
  ]
}

test "her way out is one that's still open after her door time" {
  plan = "{long_kitchen}\nblock 1 at 0:05"
  expect said(walk_on(plan, ".".repeat(25) + ">".repeat(14)), :leaving)
    == ["✓ You left by Back stairs at 0:39."]
  expect said(walk_on(plan, ".".repeat(26) + ">".repeat(14)), :leaving) == [
    "✓ You left by Back stairs at 0:40.",
    "! At 0:00 you should have shut 1 door and left by Back stairs. The whole floor was clear.",
  ]
}

test "each open door adds to her door time, and is marked along with her way out" {
  // The doors take 3 and 9 seconds, and the way out is through the first.
  plan = "map\n#########\n1./@.../#\n#########\nend\nexit 1 Stairs"
  expect said(walk_on(plan, ".".repeat(32) + "<<<"), :leaving).size == 1
  expect Review.of(walk_on(plan, ".".repeat(33) + "<<<")).findings[1] == Finding {
    topic: :leaving,
    text: "At 0:00 you should have shut 2 doors and left by Stairs. The whole floor was clear.",
    time: 0,
    cells: [12, 11, 10, 9, 16],
  }
}

test "it blames the plan for what nobody could have done" {
  expect said(after(".", "block 1 at 0:00\nblock 2 at 0:01\ntime 0:00"), :leaving)[1..] == [
    "! Nobody could have left within the 0:00 that this plan allows.",
    "! This plan left you without an open exit from the start.",
  ]
}

test "the roll call names everyone, whether or not she saw them" {
  people = "person @ waits Ann\nperson k waits Bo\nperson s waits Cy"
  expect said(after("d>^s<<", people), :roll_call) == [
    "✓ Ann left by West stairs at 0:01.",
    "! Bo was still in Kitchen, not leaving. You last saw them at 0:03.",
    "! Cy was still in Store, not leaving. You never saw them.",
  ]
}

test "someone who is only on the way out isn't safe" {
  expect said(after(">^d<<", "person k waits Bo"), :roll_call)
    == ["! Bo was still in Kitchen, leaving. You last saw them at 0:05."]
}

test "a full sweep has no faults" {
  expect Review.of(after(full_sweep + ">>>")).verdict() == "a clean sweep"
  expect Review.of(after("<")).verdict() == "2 things to work on"
}

test "a room that she never opened isn't called reentered" {
  walk = after("<", "person k waits Bo")
  expect said(walk, :unseen)
    == ["! You never looked into Kitchen. Bo was there.", "! You never looked into Store."]
  expect said(walk, :reentry) == ["✓ By the end, no room that you had checked was in doubt."]
}

test "a glance from the hall leaves corners unseen" {
  walk = after(">^s<<")
  expect said(walk, :unseen)[0] == "! You never saw 2 cells of Kitchen."
  expect Review.of(walk).findings[1].cells == [suite_cell(4, 1), suite_cell(4, 2)]
}

test "the review says when a room was last clear, and who went in after that" {
  // She clears the kitchen, and shuts herself into it while Ann goes to the hall for a coat.
  walk = after(">^^^s" + ".".repeat(60), "person s leaves Ann\ncoat s at @")
  entered = walk.scenes.find_where(scene => scene.people[0].cell == suite_cell(7, 4))
    else panic("she didn't")
  expect said(walk, :reentry) == [
    "! Hall was clear at 0:03, but could have been reentered. Ann did go in, at {clock(entered)}.",
  ]
}

test "a room that she cleared a second time isn't said never to have been reentered" {
  // She clears the kitchen and shuts it. Tom goes in for his coat, so she does it all again.
  walk = after(">^^^vvsd......^^d......vvs<<", "person @ waits Tom\ncoat @ at k")
  expect walk.scenes.any(scene => scene.people[0].cell == suite_cell(1, 1))
  expect said(walk, :reentry) == ["✓ By the end, no room that you had checked was in doubt."]
}

test "a room that had someone in it all along was never clear" {
  expect said(after(">^^vs<.....<", "person k waits Bo"), :reentry)
    == ["! Kitchen was never all clear. Someone could have reached 8 of the cells that you'd seen."]
}

test "the review lists the doors that were left open" {
  expect said(after(">^>>>>>^>>>"), :doors) == ["! 2 doors were left open: Kitchen, Store."]
}

test "she isn't blamed for a door that she left by, and couldn't shut" {
  // The only way out is through a door that's right in front of the exit.
  var walk = Drill.new(plan_file.parse("map\n######\n1+@..#\n######\nend\nexit 1 Stairs"), 1)
  perform(edit walk, "<<<")
  expect said(walk, :doors) == ["✓ Every door was shut, except the one that you left by."]
  expect Review.of(walk).verdict() == "a clean sweep"
}

test "a door is still her job if she stops the drill in it" {
  expect said(after(">^^"), :doors) == ["! 1 door was left open: Kitchen."]
}

test "going back to shut a door isn't lingering, but idling beside it is" {
  // The floor is clear at 0:14, when she's in the store's doorway and four steps from an exit.
  all_clear = full_sweep.trim_suffix("s")
  expect said(after(all_clear + ".".repeat(20) + "s>>>"), :leaving).size == 1
  expect said(after(all_clear + ".".repeat(each(21, 30)) + "s>>>"), :leaving)[1]
    == "! At 0:14 you should have shut 1 door and left by East stairs. The whole floor was clear."
}

// She shuts herself in the kitchen. At 0:05 she's four cells and a shut door from the west stairs.
const shut_in = ">^^^s"

test "a shut door in her way costs her a second" {
  expect after("{shut_in}vvv<<", "block 1 at 0:10\nblock 2 at 0:00").ending == :left(0)
  expect said(after("{shut_in}.vvv<", "block 1 at 0:10\nblock 2 at 0:00"), :leaving) == [
    "! At 0:10 every exit was blocked, and you were still in Hall.",
    "! At 0:05 you should have left by West stairs. That was your last chance to get out at all.",
    "! Your step at 0:06 left you without an open exit that you could reach. So did the 4 steps after it.",
  ]
  expect said(after("{shut_in}.vvv<<", "time 0:10"), :leaving)[1]
    == "! At 0:05 you should have left by West stairs. That was your last chance to be out by 0:10."
}

test "shutting a door can be the step that cuts her off" {
  expect said(after(shut_in, "block 1 at 0:09\nblock 2 at 0:00"), :leaving)
    .has("! Your step at 0:05 left you without an open exit that you could reach.")
}

test "shutting the door behind her doesn't cut her off from the one ahead" {
  walk = walk_on("{two_doors}\nblock 1 at 0:06", "<<s<<<")
  expect said(walk, :leaving) == ["✓ You left by Stairs at 0:06."]
  expect not Review.of(walk).flagged.has(true)
  expect said(walk, :doors) == ["! {left_open}"]
}

test "a reported person isn't said to have gone into the room that they were in all along" {
  walk = after("dc>^^^s" + ".".repeat(20), "person @ refuses Rob")
  expect said(walk, :reentry) == ["! Hall was clear at 0:05, but could have been reentered."]
}

test "someone who refuses is no fault once they're reported" {
  walk = walk_on(robs_kitchen, ">>dcs<<")
  expect said(walk, :leaving) == ["✓ You left by Stairs at 0:07."]
  expect said(walk, :roll_call)
    == ["✓ Rob Hale was still in Kitchen, refusing. You reported them at 0:04."]
  expect Review.of(walk).verdict() == "a clean sweep, with 1 reported inside"
}

test "someone who refuses and isn't reported is a fault, and casts doubt" {
  expect faults(walk_on(robs_kitchen, ">>ds<<")) == [
    "Kitchen was never all clear. Someone could have reached 3 of the cells that you'd seen.",
    "Rob Hale was still in Kitchen, refusing. You last saw them at 0:03.",
  ]
}

test "someone reported at a refuge is a fault only if its exit is blocked by the end" {
  line = "Nia Cole was still in Hall, at a refuge. You reported them at 0:03."
  (waits, expected) = each((40, "✓ {line}"), (41, "! {line} West stairs was blocked."))
  walk = walk_on(nias_hall, "d.c" + ".".repeat(waits) + ">>>>>>")
  expect said(walk, :roll_call) == [expected]
  expect said(walk, :leaving) == [
    "✓ You left by East stairs at 0:{waits + 9}.",
    "! At 0:03 you should have left by West stairs. The whole floor was clear, and its doors were shut.",
  ]
}

test "someone unreported at a refuge keeps the usual line, whether or not its exit is blocked" {
  waits = each(10, 50)
  expect said(walk_on(nias_hall, "d" + ".".repeat(waits)), :roll_call)
    == ["! Nia Cole was still in Hall, at a refuge. You last saw them at 0:{waits + 1}."]
}

test "someone who is stranded is a fault, even if they're reported" {
  walk = walk_on(closing_hall, "dc<<<<")
  expect Review.of(walk).verdict() == "1 thing to work on, with 1 reported inside"
  expect faults(walk) == ["Nia Cole was still in Hall, stranded. You reported them at 0:02."]
}

test "a door that a stranded person is standing in counts against her" {
  // Nia Cole has got as far as the door when the radio mentions her refuge's exit.
  plan = "map\n#######\n1W@./N#\n#######\nend\nexit 1 Stairs\nroom N Store\nrefuge W by 1\nperson N needs-help Nia Cole\nblock 1 at 0:46"
  expect walk_on(plan, "ddc>s") fails :doorway_in_use
  expect said(walk_on(plan, "ddc<<"), :doors) == ["! 1 door was left open: Store."]

  // It's two steps away, so it gives her 5 seconds of door time.
  expect said(walk_on(plan, "ddc" + ".".repeat(25) + "<<"), :leaving).size == 1
  expect said(walk_on(plan, "ddc" + ".".repeat(26) + "<<"), :leaving)[1]
    == "! At 0:03 you should have shut 1 door and left by Stairs. The whole floor was clear."
}

test "the door across the hall from a stranded person needn't count too" {
  expect said(walk_on(facing_doors, "ddcs<<"), :doors) == ["! 1 door was left open: Kitchen."]
}

// She reports Nia Cole at the west refuge, and then sends her to the east one at 0:06.
const move_nia = "d.c..d"

test "a report that has lapsed counts for nothing" {
  walk = walk_on(nias_hall, "{move_nia}>>>>>>")
  expect Review.of(walk).reported == 0
  expect said(walk, :roll_call)
    == ["! Nia Cole was still in Hall, going to a refuge. You last saw them at 0:12."]
}

test "Reentry leaves out a room whose only doubt is someone that she sees at the end" {
  expect faults(walk_on(robs_kitchen, ">><<")) == [
    "1 door was left open: Hall.",
    "Rob Hale was still in Kitchen, not leaving. You last saw them at 0:04.",
  ]
  expect Review.of(walk_on(nias_hall, "{move_nia}>>>>>>")).verdict() == "1 thing to work on"
}

test "Reentry's praise makes an exception of the people that she sees or has reported" {
  (keys, verdict) =
    each((">><<", "2 things to work on"), (">>dcs<<", "a clean sweep, with 1 reported inside"))
  walk = walk_on(robs_kitchen, keys)
  expect said(walk, :reentry) == [
    "✓ By the end, no room that you had checked was in doubt, apart from the people that you could see or had reported.",
  ]
  expect Review.of(walk).verdict() == verdict
}

test "it makes no exception if no room that she looked into has a doubtful cell" {
  expect said(walk_on(two_way_hall, "<<<<"), :reentry)
    == ["✓ By the end, no room that you had checked was in doubt."]
}

test "once she has reported someone, staying on is staying too long" {
  in_time = walk_on(robs_kitchen, ">>dcs" + ".".repeat(20) + "<<")
  expect in_time.time() == 27 and faults(in_time).is_empty()
  expect faults(walk_on(robs_kitchen, ">>dcs" + ".".repeat(21) + "<<")) == [
    "At 0:05 you should have left by Stairs. The whole floor was clear, and its doors were shut.",
  ]
}

test "she isn't blamed for the time that she took to move someone" {
  walk = walk_on(nias_hall, "{move_nia}>>>>>..c" + ".".repeat(20) + ">")
  expect walk.time() == 35 and Review.of(walk).verdict() == "a clean sweep, with 1 reported inside"
  expect said(walk, :roll_call)
    == ["✓ Nia Cole was still in Hall, at a refuge. You reported them at 0:14."]
  expect faults(walk_on(nias_hall, "{move_nia}>>>>>..c" + ".".repeat(21) + ">")) == [
    "At 0:14 you should have left by East stairs. The whole floor was clear, and its doors were shut.",
  ]
}

test "nor is she blamed for it with a door open" {
  // The door is two steps from the east refuge, so it takes 5 seconds.
  plan = nias_hall.replace("@....", "@../.")
  expect said(walk_on(plan, "{move_nia}>>>>>..c" + ".".repeat(25) + ">"), :leaving).size == 1
  expect said(walk_on(plan, "{move_nia}>>>>>..c" + ".".repeat(26) + ">"), :leaving)[1]
    == "! At 0:14 you should have shut 1 door and left by East stairs. The whole floor was clear."
}

// Nia Cole starts on the only refuge, whose exit the radio mentions at 0:16.
const last_refuge = """
  map
  ##################
  1..............@N#
  ##################
  end
  exit 1 Stairs
  refuge N by 1
  person N needs-help Nia Cole
  block 1 at 1:01
  """

// She reports Nia Cole, walks off until 0:16, and has gone back and directed her again by 0:27.
const go_back = "dc" + "<".repeat(14) + ">".repeat(10) + "d"
const go_out = "<".repeat(11)

fn lingered_at(time: Str) -> Text {
  "At {time} you should have left by Stairs. The whole floor was clear, and its doors were shut."
}

test "she isn't blamed for going back to someone who has no other refuge" {
  waits = each(0, 20)
  walk = walk_on(last_refuge, go_back + ".".repeat(waits) + go_out)
  expect walk.time() == 38 + waits
  expect Review.of(walk).verdict() == "a clean sweep, with 1 reported inside"
  expect said(walk, :roll_call)
    == ["✓ Nia Cole was still in Unnamed room 1, at a refuge. You reported them at 0:02."]
}

test "her time runs from her return, and directing that person again buys no more" {
  walk = walk_on(last_refuge, go_back + each(".", "d").repeat(21) + go_out)
  expect walk.time() == 59 and faults(walk) == [lingered_at("0:27")]
}

test "going back is a return only if the radio had named that exit before she pressed d" {
  (block, is_blamed) = each(("", true), ("block 1 at 1:12", true), ("block 1 at 1:11", false))
  walk = walk_on(last_refuge.replace("block 1 at 1:01", block), go_back + go_out)
  expect faults(walk) == if is_blamed { [lingered_at("0:02")] } else { [] }
}
