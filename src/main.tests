// These tests run the real main on a fake terminal. Time is simulated, so waiting takes no time.
import sockets { FakeSignals }
import system { FakeDisk, FakeEnv, FakeLog, FakeStdin, FakeStdout }
import unix { FakeTerminal }
import ./fake_screen { Screen }
import ./helpers { anns_office, long_kitchen, nias_hall, open_kitchen, robs_kitchen, suite_with }

fn disk_with_plan() -> FakeDisk {
  var disk = FakeDisk.new()
  disk.files["suite.plan"] = suite_with("").into_bytes()
  disk
}

with Env = FakeEnv { vars: Map(), arguments: ["suite.plan"] },
  Fs, Disk = disk_with_plan(),
  Log = FakeLog.new(),
  Signals = FakeSignals.new(),
  Stdin = FakeStdin { input: [], stays_open: true },
  Stdout, Console = FakeStdout.new(),
  Terminal = FakeTerminal.new()

test "q quits, and the terminal is put back" {
  // If the q were lost, the program would rightly keep running.
  run_as_written()
  Stdin.after(2s, "q")
  expect main() == 0 and Terminal.mode is :normal
  expect Stdout.out.contains("@")
}

test "Ctrl-C isn't a success" {
  run_as_written()
  Stdin.after(1s, "\x03")
  expect main() == 130
}

test "the terminal is put back after SIGTERM" {
  run_as_written()  // If the signal were lost, the program would rightly keep running.
  Signals.after(1s, :term)
  _ = main()
  expect Terminal.mode is :normal and Signals.exit_signal == :term
}

test "it says so if there's no terminal" {
  Terminal.attached = false
  expect main() == 1 and Log.lines.any(line => line.contains("can't use the terminal"))
}

test "a plan that's missing is reported" {
  Fs.files.clear()
  expect main() == 1 and Log.lines.any(line => line.contains("no such file"))
}

test "a slip in the plan is reported with its line" {
  Fs.files["suite.plan"] = suite_with("room z Attic").into_bytes()
  expect main() == 1 and Log.lines == ["warden: line 14: z isn't a mark on the map"]
}

test "a plan with every exit blocked at the alarm is refused, even if it's only to be printed" {
  run_as_written()
  Stdin.after(1s, "q")
  Fs.files["suite.plan"] = "{open_kitchen}\nblock 1 at 0:00".into_bytes()
  if each(false, true) { Env.arguments = ["suite.plan", "--print-plan"] }
  expect main() == 1 and Stdout.out.is_empty()
  expect Log.lines == ["warden: no exit is ever open, since they're all blocked at 0:00"]
}

test "a plan loads if any exit is open at the alarm" {
  plan = each("{open_kitchen}\nblock 1 at 0:01", "{long_kitchen}\nblock 1 at 0:00")
  Fs.files["suite.plan"] = copy plan.bytes
  Env.arguments = ["suite.plan", "--print-plan"]
  expect main() == 0 and Stdout.out == plan.bytes
}

test "a slip in a refuge, or in someone who stays inside, is refused with its reason" {
  (plan, reason) = each(
    (
      "{robs_kitchen}\ncoat P at k",
      "line 10: Rob Hale never goes to an exit, so can't turn back for a coat",
    ),
    (
      "{nias_hall}\ncoat N at E",
      "line 13: Nia Cole never goes to an exit, so can't turn back for a coat",
    ),
    (
      robs_kitchen.replace("refuses", "needs-help"),
      "Rob Hale needs help, but the plan has no refuge",
    ),
    ("{robs_kitchen}\nrefuge 1 by 1", "line 10: a refuge can't be on an exit"),
    ("{robs_kitchen}\nrefuge k by P", "line 10: P isn't an exit"),
    (nias_hall.replace("E by 2", "E by 1"), "line 10: West stairs already has a refuge"),
  )
  Fs.files["suite.plan"] = copy plan.bytes
  expect main() == 1 and Log.lines == ["warden: {reason}"]
}

test "a plan may have a refuge that nobody needs" {
  Fs.files["suite.plan"] = "{robs_kitchen}\nrefuge k by 1".into_bytes()
  Env.arguments = ["suite.plan", "--print-plan"]
  expect main() == 0
}

test "with no plan, a floor is generated" {
  run_as_written()
  Env.arguments = []
  Stdin.after(1s, "\r")
  Stdin.after(2s, "?q")
  expect main() == 0 and Stdout.out.contains("Corridor")
}

test "a generated plan can be printed with no terminal" {
  Terminal.attached = false
  Env.arguments = ["--seed", "7", "--print-plan"]
  expect main() == 0 and Stdout.out == generator.plan_text(7).bytes
}

test "the review is printed when she quits" {
  run_as_written()
  Env.arguments = ["suite.plan", "--seed", "5"]
  Stdin.after(1s, "\rhq")
  expect main() == 0
  expect Stdout.out.contains(
    "Fire drill (--seed 5): 2 things to work on\n\nYour way out\n  ✓ You left"
  )
}

test "no review is printed if she quits a second walk" {
  run_as_written()
  Fs.files["suite.plan"] = copy anns_office.bytes
  Env.arguments = ["suite.plan", "--seed", "1"]
  Stdin.after(1s, "\rhh")
  Stdin.after(2s, "rqq")
  expect main() == 0 and Stdout.out.contains("Review of Fire drill")
  expect not Stdout.out.contains("(--seed 1)") and not Stdout.out.contains("\nRoll call\n")
}

test "a bad option exits with 2, and prints nothing on standard output" {
  if each(true, false) { Env.arguments = ["--seed", "x"] } else { Env.arguments = ["--bogus"] }
  expect main() == 2 and Stdout.out.is_empty()
}

test "a plan is printed just as it's written, with its comments" {
  plan = anns_office.replace("exit 1 Stairs", "exit 1 Stairs // the only one")
  Fs.files["suite.plan"] = copy plan.bytes
  Env.arguments = ["suite.plan", "--seed", "1", "--print-plan"]
  expect main() == 0 and Stdout.out == plan.bytes
}

const readme: [u8] = embed "../README.md"
const east_wing: [u8] = embed "../plans/east-wing.plan"

test "the first walk in README.md runs as it's shown" {
  run_as_written()
  text = readme.utf8_lossy()
  [_, shown_screen, _, shown_review, _] =
    text.split_text("```").list() else panic("it has two blocks")
  keys: List<Text> = ["llkkk", "jjs", "llllllllkk", "d", "jjd", "jllllllllll"]
  expect keys.all(each => text.contains("`{each}`"))

  var screen = Screen.new(App.new(plan_file.parse(east_wing.utf8_lossy()), 1))
  expect screen.press("\r" + keys[..4].join("")).text().trim() == shown_screen.trim()

  Fs.files["east-wing.plan"] = copy east_wing
  Env.arguments = ["east-wing.plan", "--seed", "1"]
  Stdin.after(1s, "\r{keys.join("")}q")
  expect main() == 0 and Stdout.out.ends_with(shown_review.trim_start())
}
