// headway [--route FILE] [--seed N | --replay FILE | --live FILE --holds FILE]
//
// Shows the buses on a route until the controller quits.
import cli
import io
import screen_io { ScreenIo }
import system
import terminal
import extra/term_ui as ui
import ./desk { Desk }
import ./hold_log
import ./live { Live }
import ./route { Route }
import ./view { App }

// The hold log is the only file that's written, and only by the functions that keep its rules.
claim never uses files except [files.read, hold_log.save, hold_log.create]

// Spots buses closing into bunches, and recommends holds.
data Options {
  route: cli.File?,   // the route, as JSON (default: a built-in loop)
  seed: Int?,         // practice with the same riders and traffic each time
  replay: cli.File?,  // play back these arrival records
  live: cli.File?,    // follow these arrival records as they're added
  holds: cli.File?,   // with --live, the log that holds are saved in
}
  where [seed is not none, replay is not none, live is not none].count(is_given => is_given) <= 1,
    "give only one of --seed, --replay and --live",
    (live is none) == (holds is none), "--live and --holds go together"

Options is cli.Cli {
  route as "--route FILE",
  seed as "--seed N",
  replay as "--replay FILE",
  live as "--live FILE",
  holds as "--holds FILE"
}

// How long the program has to finish after a signal such as SIGTERM.
const time_to_stop = 5s

type Failure { message: LogLine }

fn load_route(file: cli.File?) -> Route {
  path = file?.path() else return route.built_in()
  route.parse(io.read(path)) catch e { fail Failure { message: "can't read the route: {e}" } }
}

fn open_replay(take loaded: Route, path: Path) -> Desk {
  recording = io.read(path) catch e { fail Failure { message: "can't read the records: {e}" } }
  Desk.for_replay(loaded, recording) catch e {
    problem = e.last_problem else "the file has none"
    fail Failure { message: "no usable records: {system.unquoted_line(problem)}" }
  }
}

fn open_desk(options: Options) -> Desk {
  loaded = load_route(options.route)
  if options.replay is some(file) { return open_replay(loaded, file.path()) }
  if options.live is some(records) and options.holds is some(log) {
    return Desk.for_live(
      loaded,
      Live.new(records.path(), log.path()),
      Clock.now().seconds(),
    ) catch e {
      fail Failure { message: "can't follow the route: {e}" }
    }
  }

  Desk.for_practice(loaded, options.seed else Random.below(1_000_000))
}

fn run(options: Options) -> ui.Ending {
  var app = App.new(open_desk(options))
  (ending, received) = terminal.full_screen(time_to_stop, screen => with ScreenIo = screen.io() {
    ui.run_without_undo((edit provider) => with ui.View = edit provider { view.show(edit app) })
  }) catch e {
    fail Failure { message: "can't use the terminal: {e}" }
  }

  // If a signal stopped the program, it exits by that signal once main has returned.
  if received is some(signal) { Signals.exit_with_signal(signal) }
  ending
}

fn main() -> u8 {
  options = cli.read<Options>("headway") catch e { return cli.report(e) }
  ending = run(options) catch failure { return io.report(1, "headway: {failure.message}") }
  match ending {
    :quit => 0
    :interrupted => 130  // as a shell reports Ctrl-C
  }
}
