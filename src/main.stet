// warden [PLAN] [--seed N] [--print-plan]
//
// A practice walk for volunteer fire wardens.
import cli
import io
import screen_io { ScreenIo }
import system
import terminal
import extra/term_ui as ui
import ./app { App }
import ./generator
import ./plan_file
import ./view

// Practice checking that an office floor is empty during a fire drill.
data Options {
  plan: cli.File?,   // a trainer's plan; without one, a floor is generated
  seed: u32?,        // repeat the drill that had this seed
  print_plan: Bool,  // check and print the plan, instead of walking it
}

Options is cli.Cli { plan as "PLAN" }

// How long the program has to finish after a signal such as SIGTERM.
const time_to_stop = 5s

// The state holds every second of the walk, which is too much to copy for each key as `ui.run`
// does.
fn run_on_screen(edit state: App) -> ui.Ending {
  (ending, received) = terminal.full_screen(time_to_stop, screen => with ScreenIo = screen.io() {
    ui.run_without_undo(
      ui.Options { uses_mouse: false },
      (edit provider) => with ui.View = edit provider { view.show(edit state) },
    )
  })

  // If a signal stopped the program, it exits by that signal once main has returned.
  if received is some(signal) { Signals.exit_with_signal(signal) }
  ending
}

fn plan_text(file: cli.File?, seed: u32) -> Text {
  if file is some(given) { io.read_text(given.path()) } else { generator.plan_text(seed) }
}

fn main() -> u8 {
  options = cli.read<Options>("warden") catch e { return cli.report(e) }
  seed = options.seed else u32(Random.below(1_000_000))
  text = plan_text(options.plan, seed) catch e { return io.report(1, "warden: {e}") }
  plan = plan_file.parse(text) catch problem {
    return io.report(1, "warden: {system.unquoted_line(problem.describe())}")
  }

  if options.print_plan {
    io.write_stdout(text) catch e { return io.report(1, "warden: output was lost: {e}") }
    return 0
  }

  var state = App.new(plan, seed)
  ending = run_on_screen(edit state) catch e {
    return io.report(1, "warden: can't use the terminal: {e}")
  }

  // This stays on the terminal, to go over with the trainer.
  if state.debrief is some(debrief) {
    Console.print("{state.walk.plan.title} (--seed {seed}): {debrief.review.verdict()}")
    Console.print(debrief.review.report().trim_end())
  }

  match ending {
    :quit => 0
    :interrupted => 130  // as a shell reports Ctrl-C
  }
}
