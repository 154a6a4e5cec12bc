import ./fake_screen { Screen }
import ./helpers { anns_office, commented, nias_hall, robs_kitchen, suite_with, two_way_hall }
import ./plan_file

// Returns the text on the screen after she closes the briefing and types these keys.
fn screen_after(keys: Str, lines: Str = "", size: (Int, Int) = (80, 24)) -> Text {
  screen_on(suite_with(lines), keys, size)
}

fn screen_on(plan: Str, keys: Str, size: (Int, Int) = (80, 24)) -> Text {
  var screen = Screen.new(App.new(plan_file.parse(plan), 1), size)
  screen.press("\r{keys}").text()
}

test "the arrows and h, j, k and l walk" {
  screen = screen_after(each("\x1b[C\x1b[A\x1b[A\x1b[B\x1b[D", "lkkjh"))
  expect screen.contains("EX@ ") and screen.contains("0:05")
  expect screen.contains("████/ ████████++██████")
}

test "rooms are named on their outer walls" {
  expect screen_after("").contains("██Kitchen███Store█████")
}

test "a key that does nothing says why, until the next key" {
  expect screen_after("s").contains("no open door")
  expect not screen_after("s ").contains("no open door")
}

test "a floor that doesn't fit follows the warden" {
  expect screen_after("", size: (12, 24)).contains("EX@ ")
  expect screen_after("llllllll", size: (12, 24)).contains("@ EX")
}

test "the map shows what's unseen, clear and doubtful" {
  screen = screen_after("lkkkll")
  expect screen.contains("██· · · @ ██░░░░░░░░██")
  expect screen.contains("EX· · · · ? ? ? ? ? EX")
  expect screen.contains("1 of 3 areas clear")
}

test "an exit looks open until the radio warns of it" {
  expect screen_after("", "block 2 at 0:46") == screen_after("")
  screen = screen_after(" ", "block 2 at 0:46\nblock 1 at 0:01")
  expect screen.contains("XX@ · · · · · · · · E!")
  expect screen.contains("XX West stairs blocked  E! East stairs to 0:46")
  expect screen.contains("0:01 Radio: East stairs will be blocked at 0:46.")
}

test "a person is drawn and named only while in sight" {
  expect screen_after("l", "person k waits Ann Lee") == screen_after("l")
  screen = screen_after("lkk", "person k waits Ann Lee")
  expect screen.contains("██An· ") and screen.contains("In sight: Ann Lee (not leaving)")
}

test "a wide name stays inside its cell" {
  expect screen_after("lkk", "person k waits 王芳").contains("██王· ")
}

test "a name of one letter leaves the other half of its cell as it was" {
  expect screen_after("lkk", "person k waits J").contains("██J · ")
  expect screen_after("h\r", "person k waits J").contains("██J░░░")
}

test "the last column of an odd width shows an initial, but no floor" {
  expect her_row(screen_on(anns_office, "", size: (11, 24))) == "EX· @ / · A"
  expect her_row(screen_on(anns_office, "", size: (9, 24))) == "EX· @ /"
}

test "a door that's opened out of her sight still looks shut" {
  keys = "lkkks" + " ".repeat(60)
  expect screen_after(keys, "person s leaves Ann") == screen_after(keys)
  expect screen_after(keys + "jjj", "person s leaves Ann").contains("████/ ████████/ ██████")
}

test "she's told whom she has directed, and of a door that someone has opened" {
  expect screen_after("lkd", "person k waits Ann").contains("0:03 You send Ann to West stairs.")
  screen = screen_after("lkkks" + " ".repeat(60) + "jjj", "person s leaves Ann")
  expect screen.contains("Someone has opened a door of Store.")
  expect not screen.contains("door of Kitchen")
}

test "she's told all that happens in one second, however much that is" {
  people = "person @ waits Ann\nperson k waits Bo\nblock 1 at 0:48"
  screen = screen_after("lkd", people)
  expect screen.lines()[21..23] == [
    "0:03 You send Ann to West stairs. You send Bo to West stairs. Radio: West stairs",
    "will be blocked at 0:48.",
  ]
}

test "the review begins when she leaves, is trapped or stops" {
  expect screen_after("h").contains("You left by West stairs at 0:01.")
  expect screen_after(" ", "block 1 at 0:01\nblock 2 at 0:01").contains("every exit was blocked")
  expect screen_after("lqy").contains("You stopped the drill at 0:01, in Hall.")
}

test "no time passes while she's asked whether to stop" {
  expect screen_after("ql n") == screen_after("")
}

test "a finding's cells are marked on the map, with the people that she missed" {
  expect screen_after("h\x1b[B\r", "person k waits Bo").contains("██B*******██░░░░▓▓░░██")
  expect screen_after("h\r\x1b[B\x1b[B").contains("██░░░░░░░░██****▓▓**██")
}

test "a shut door is marked if it's all that a finding is about" {
  // Ann has had just long enough to reach the kitchen's door while the warden is in the store.
  screen = screen_after("lkkkjjslllllkkkqy\x1b[B\x1b[B\x1b[B\r", "person @ waits Ann")
  expect screen.contains("Kitchen was clear at 0:14, but could have been reentered.")
  expect screen.contains("████+*████████/ ██████")
}

test "the replay flags each second that she had no exit" {
  back = each(0..=8)
  screen = screen_after("lllhhh\r" + "\x1b[D".repeat(back), "block 1 at 0:06\nblock 2 at 0:00")
  expect screen.contains("Replay 0:0{max(6 - back, 0)} of 0:06")
  expect screen.contains("NO OPEN EXIT") == (back <= 3)
}

test "r starts the same drill again" { expect screen_after("lkhhr") == screen_after("") }

test "any keys can be pressed on a screen of any size" (choices: List<u8>, columns: u8, rows: u8) {
  plan = plan_file.parse(suite_with("person k wanders Ann\nblock 2 at 0:09"))
  var screen = Screen.new(App.new(plan, 1), (Int(columns), Int(rows) % 40))
  _ = screen.render().text()
  for choice in choices {
    events = screen.session.active_events()
    screen.session.send_event(events[choice % events.size])
    _ = screen.render().text()
    expect screen.state.walk.ending is none or screen.state.debrief is not none
  }
}

test "the briefing fits on the screen, and holds the drill until it's closed" {
  screen = screen_after("?")
  expect ["Last Look: Fire drill", "Check that", "blocked exit", "quit"].all(
    part => screen.contains(part)
  )
  expect screen_after("?l \r") == screen_after("")
}

test "the map stays put when the names in sight need a second row" {
  short = screen_after("l", "person @ waits Ann", size: (80, 13)).lines()[..7].join("\n")
  expect screen_after("l", "person @ waits {"Ann ".repeat(25)}", size: (80, 13)).starts_with(short)
}

fn expect_parts(screen: Str, parts: [Str]) {
  for part in parts { expect screen.contains(part) }
}

test "c calls the chief warden, once there's someone to report" {
  expect_parts(screen_on(robs_kitchen, "llc"), [
    "Rob Hale (not leaving)",
    "There's nobody in sight to report.",
    "0:02",
  ])
  expect_parts(screen_on(robs_kitchen, "llcd"), ["Rob Hale (refusing)", "1 of 2 areas clear"])
  expect_parts(screen_on(robs_kitchen, "llcdc"), [
    "0:04 You report Rob Hale, in Kitchen.",
    "2 of 2 areas clear",
  ])
}

test "the hints name c and w, and fit on the screen" {
  hints = screen_after("").lines()[23]
  expect hints.contains("c call") and hints.contains("w route") and hints.ends_with("q stop")
}

test "a refuge is marked beside its status" {
  (keys, glyphs) = each(("", "++░░░░⌂░██"), ("ll", "/ · Ro⌂·██"), ("lls", "++? ? ⌂?██"))
  expect screen_on("{robs_kitchen}\nrefuge k by 1", keys).contains(glyphs)
}

test "a reported person's cell is marked, in sight or not" {
  expect screen_on(robs_kitchen, "lldc").contains("/ · R✓· ██")
  expect screen_on(robs_kitchen, "lldcsh").contains("++· ?✓· ██")
  expect screen_on(robs_kitchen, "lldclll").contains("/ · @✓· ██")
  expect screen_on("{robs_kitchen}\nrefuge P by 1", "lldcsh").contains("++· ⌂✓· ██")
  expect screen_on(robs_kitchen.replace("Rob Hale", "王芳"), "lldc").contains("/ · ?✓· ██")
}

test "someone who shares a reported person's cell isn't drawn as reported" {
  plan = each("{nias_hall}\nperson W refuses Rob", "person W refuses Rob\n{nias_hall}")
  expect screen_on(plan, "dc").contains("EXR✓· · @ ")
}

test "the replay marks a report only in the seconds that it stood" {
  (time, glyphs) = each((2, "EXNi· "), (3, "EXN✓· "), (5, "E!N✓· "), (6, "E!⌂·Ni"))
  screen = screen_on(nias_hall, "d c  dllllll\r" + "\x1b[D".repeat(12 - time))
  expect_parts(screen, ["Replay 0:0{time}", glyphs, "⌂·EX"])
}

test "the verdict is shown whole, however long the title is" {
  heading = screen_on("{robs_kitchen}\ntitle {"Annex ".repeat(each(1, 20))}", "lldcshh").lines()[0]
  expect heading.starts_with("Review of Annex")
  expect heading.ends_with(": a clean sweep, with 1 reported inside")
}

test "the briefing teaches refuges and calling, and has their marks" {
  expect_parts(screen_after("?"), [
    "refuse to go",
    "report them anew.",
    "call the chief warden",
    "⌂· refuge",
    "?✓ reported person",
    "E! closing exit",
  ])
}

// The row of the map that she's on, in a plan that's one corridor.
fn her_row(screen: Str) -> Text {
  (screen.lines().first_where(line => line.contains("@")) else panic("she isn't drawn")).trim()
}

// Both people are drawn as "Ma".
const sales = """
  map
  #######
  1@+A.B#
  #######
  end
  exit 1 Stairs
  room A Sales
  person A waits Maria Ruiz
  person B waits Mark Ward
  """

test "a finding marks the cells of people who were left inside" {
  (ups, words, row) = each(
    (0, "Mark Ward was still in Sales", "@ · ++Ma░░M*██"),
    (1, "Maria Ruiz was still in Sales", "@ · ++M*░░Ma██"),
    (4, "You never looked into Sales.", "@ · ++M***M*██"),
  )
  screen = screen_on(sales, "h\x1b[F\r" + "\x1b[A".repeat(ups))
  expect screen.contains(words) and her_row(screen) == row
}

test "a mark takes the place of a report's tick, but only for a finding about that cell" {
  expect screen_on(commented, "dc").contains("R✓██")
  expect_parts(screen_on(commented, "dchhhhh\x1b[F\r"), ["Rob Hale was still in", "R*██"])
  expect_parts(screen_on(commented, "dchhhhh\r"), ["You left by Stairs at 0:07.", "R✓██"])
}

test "an initial that's too wide to share its cell gives way to the mark" {
  screen = screen_on(sales.replace("Mark Ward", "王芳"), "h\x1b[F\r")
  expect her_row(screen) == "@ · ++Ma░░**██"
}

test "a plan's comments stay off the screen" {
  screen = screen_on(commented, "")
  expect screen.starts_with("Sales//North ") and her_row(screen) == "E!· / / · @ Ro██"
  expect_parts(screen, ["E! Stairs to 0:40", "In sight: Rob Hale (not leaving)"])
}

test "w says her way out and marks it, and takes no time" {
  at_once = screen_on(robs_kitchen, "w")
  expect_parts(at_once, ["Your way out is Stairs, 1 second away.", "0:00"])
  expect her_row(at_once) == "E*@ · ++░░░░░░██"

  shut_in = screen_on(robs_kitchen, "wllllsw")
  expect_parts(shut_in, ["Your way out is Stairs, 5 seconds away.", "0:05"])
  expect her_row(shut_in) == "E*****+*@ Ro· ██"

  review = screen_on(robs_kitchen, "wllllswhhhhh")
  expect review.contains("You left by Stairs at 0:10.")
  expect review == screen_on(robs_kitchen, "llllshhhhh")
}

test "while she walks, people and reports are drawn whole over her way out" {
  expect her_row(screen_on(robs_kitchen, "llllllw")) == "E*****/***Ro@ ██"
  expect her_row(screen_on(robs_kitchen, "lldcllllw")) == "E*****/***R✓@ ██"
}

test "her way out changes once she can't reach an exit before it's blocked" {
  (waits, words, row) = each(
    (0, "West stairs, 4 seconds", "E*******@ · · · · · EX"),
    (6, "West stairs, 4 seconds", "E*******@ · · · · · EX"),
    (7, "East stairs, 6 seconds", "E!· · · @ **********E*"),
  )
  screen = screen_on(two_way_hall, "w ".repeat(waits) + "w")
  expect screen.contains("Your way out is {words} away.") and her_row(screen) == row
}

test "the words and the marks go at her next key, whatever that does" {
  key = each(" ", "l", "k", "s", "x", "\r", "\t", "?", "?\r", "q", "qn", "qy")
  expect screen_on(two_way_hall, "w{key}") == screen_on(two_way_hall, key)
}

test "w can be pressed twice, and takes the place of a refusal" {
  expect screen_on(two_way_hall, each("ww", "sw")) == screen_on(two_way_hall, "w")
  expect screen_on(two_way_hall, "swx") == screen_on(two_way_hall, "")
}

test "on a tie, her way out is the exit that's listed first" {
  (west, east) = ("exit 1 West stairs", "exit 2 East stairs")
  swapped = two_way_hall.replace("{west}\n{east}", "{east}\n{west}")
  expect screen_on(two_way_hall, "lw").contains("Your way out is West stairs, 5 seconds away.")
  expect screen_on(swapped, "lw").contains("Your way out is East stairs, 5 seconds away.")
}

test "with no way out, w says so and marks nothing" {
  screen = screen_on("{two_way_hall}\nblock 2 at 0:12", "       w")
  expect screen.contains("You can't reach any exit in time.") and not screen.contains("*")
  expect screen.lines()[0].ends_with("0:07")
}

test "each shut door makes her way out a second longer" {
  plan = two_way_hall.replace("1...@.....2", "1+.+@....2#").replace("block 1 at 0:10", "")
  expect screen_on(plan, "w").contains("Your way out is East stairs, 5 seconds away.")
  expect screen_on(plan, "hw").contains("Your way out is West stairs, 5 seconds away.")
}

test "w does nothing in a dialog or the review" {
  (before, after) = each(("?", "\r"), ("q", "n"), ("hhhh", "r"), ("hhhh\r", "r"))
  keys = each("", after)
  expect screen_on(two_way_hall, "{before}w{keys}") == screen_on(two_way_hall, before + keys)
}

test "a long exit name is shown whole in her way out" {
  name = "The stairs{" past the lifts".repeat(12)}"
  screen = screen_on(two_way_hall.replace("West stairs", name), "w")
  expect screen.words().list().join(" ").contains("Your way out is {name}, 4 seconds away.")
}

test "the briefing names w, and still fits" {
  screen = screen_after("?")
  expect_parts(screen, ["Check that", "w      show your way out", "XX blocked exit", "quit"])
  expect not screen.contains("…")
}

fn heading_of(screen: Str) -> Text { screen.lines()[0] }

test "a door stays open if someone steps into it as she shuts it" {
  stepped_in = screen_on(anns_office, "ds")
  expect heading_of(stepped_in).ends_with("0:02") and her_row(stepped_in) == "EX· @ An· · ██"
  expect not stepped_in.contains("Someone is in the doorway.")

  refused = screen_on(anns_office, "dss")
  expect heading_of(refused).ends_with("0:02") and refused.contains("Someone is in the doorway.")
  expect her_row(screen_on(anns_office, "ds ")).contains("@ / ")
}

test "nobody hears her through a shut door" {
  screen = screen_on(anns_office, "sd")
  expect screen.contains("Nobody that you can see is near enough to hear you.")
  expect heading_of(screen).ends_with("0:01")
}

// Ann Lee has just the time to reach the only exit that's open.
const last_exit = """
  map
  #######
  1@..A.2
  #######
  end
  exit 1 West stairs
  exit 2 East stairs
  person A waits Ann Lee
  block 1 at 0:00
  block 2 at 0:02
  """

test "a step into a wall or a blocked exit says why it's refused, and takes no time" {
  (keys, reason) =
    each(("k", "You can't walk there."), ("kh", "That exit is blocked. Find another."))
  screen = screen_on(last_exit, keys)
  expect screen.contains(reason) and heading_of(screen).ends_with("0:00")
}

test "she sends someone to an exit only if they can reach it in time" {
  expect screen_on(last_exit, "khd").contains("0:01 You send Ann Lee to East stairs.")
  expect screen_on(last_exit.replace("..A.", ".A.."), "khd")
    .contains("0:01 There's no exit that Ann Lee can reach in time.")
}

const forgotten_coat = """
  map
  ######
  1A@.k#
  ######
  end
  exit 1 Stairs
  person A waits Ann Lee
  coat A at k
  """

test "she sees someone go back for a coat, and then stay with it" {
  waits = each(0..=4)
  expect screen_on(forgotten_coat, "d" + " ".repeat(waits)).contains(
    "In sight: Ann Lee ({if waits < 4 { "going back for a coat" } else { "not leaving" }})"
  )
}

test "she sees at the alarm who is packing up or wandering" {
  (habit, words) = each(("leaves", "packing up"), ("wanders", "wandering"))
  expect screen_on(forgotten_coat.replace("waits", habit), "")
    .contains("In sight: Ann Lee ({words})")
}

// Both people start on a refuge, and the radio names both exits at 0:05.
const two_refuges = """
  map
  ###########
  1A...@...B2
  ###########
  end
  exit 1 West stairs
  exit 2 East stairs
  refuge A by 1
  refuge B by 2
  person A needs-help Ann Lee
  person B needs-help Bo Park
  block 1 at 0:50
  block 2 at 0:50
  """

test "after two returns, her time runs from the second" {
  returns = "dchhhdllllllld"
  expect screen_on(two_refuges, "dchhhd").contains("0:06 There's no refuge for Ann Lee.")
  expect screen_on(two_refuges, returns).contains("0:14 There's no refuge for Bo Park.")
  expect screen_on(two_refuges, returns + " ".repeat(20) + "l")
    .contains("a clean sweep, with 2 reported inside")
  expect screen_on(two_refuges, returns + " ".repeat(21) + "l")
    .contains("At 0:14 you should have left by East stairs.")
}

test "[ and ] jump ten seconds, and stop at the ends of the replay" {
  (jumps, time) = each(
    ("", "0:25"),
    ("[", "0:15"),
    ("[[", "0:05"),
    ("[[[", "0:00"),
    ("[[[]", "0:10"),
    ("[[[]]", "0:20"),
    ("[[[]]]", "0:25"),
  )
  expect screen_on(anns_office, " ".repeat(23) + "hh\r{jumps}").contains("Replay {time} of 0:25")
}

test "the heading gives the time allowed, and the drill goes on after it" {
  (waits, ending) = each((1, "0:01 of 0:02"), (3, "0:03 of 0:02"), (4, "0:04 of 0:02"))
  screen = screen_on("{anns_office}\ntime 0:02", " ".repeat(waits))
  expect heading_of(screen).ends_with(ending) and screen.contains("arrows walk")
}

test "a second's messages are cut off once they've taken all of the map's rows" {
  plan = two_way_hall.replace("West stairs", "The stairs{" past the lifts".repeat(12)}")
  screen = screen_on(plan, "", size: (40, 14))
  expect screen.contains("0:00 Radio: The stairs") and screen.contains("…")
  expect not screen.contains("@") and not screen.contains("will be blocked")
}
