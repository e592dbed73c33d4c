// These tests run the real main on a simulated machine, where waiting takes no time.
import json
import extra/tui
import server/scenarios {
  HostProcess, becomes_true, read_file, remove_file, run_command, start_command, write_file,
}
import ./samples { arrival, as_csv, as_lines, bunched, ring, steady }

const leave_full_screen = "\x1b[?1049l"
const live_command = "--route ring.json --live feed.csv --holds holds.csv"

fn screen(app: HostProcess) -> Text {
  var pane = tui.Pane.new(80, 24, 0)
  _ = pane.push(app.terminal_output().bytes)
  pane.frame(0).text()
}

fn shows(app: HostProcess, expected: Str) -> Bool {
  becomes_true(3s, () => screen(app).contains(expected))
}

// Writes the files of a route where bus B should be held, and returns the records so far.
fn prepare_route() -> Text {
  records = as_csv(steady(bunched), origin: Clock.now().seconds())
  write_file("ring.json", json.encode(ring()))
  write_file("feed.csv", records)
  records
}

fn start_live() -> HostProcess {
  app = start_command(live_command, has_terminal: true)
  expect shows(app, "Live")
  app
}

test "q, Ctrl-C and SIGTERM each end it, and the terminal is put back" with scenarios {
  scenarios.run(main, autostart: false, () => {
    for (keys, exit_code) in [("q", 0), ("\x03", 130), ("", 143)] {
      app = start_command("", has_terminal: true)
      expect shows(app, "Harbor Loop")
      if keys.is_empty() { app.signal(:term) } else { app.type_text(keys) }
      expect app.wait_for_exit(1s) == exit_code
      expect app.terminal_output().contains(leave_full_screen)
    }
  })
}

test "a hold that's given live is logged, and is still known after a kill" with scenarios {
  scenarios.run(main, autostart: false, () => {
    _ = prepare_route()
    first = start_live()
    first.type_text("n\r")
    expect shows(first, "Tell B to hold at Stop 2 for 2:00.")
    expect read_file("holds.csv") is some(log) and log.ends_with(",B,B2,S2,120,,\n")
    first.signal(:kill)

    second = start_live()
    expect shows(second, "will hold at Stop 2") and shows(second, "1 hold given")
    second.type_text("q")
    expect second.wait_for_exit(1s) == 0
  })
}

test "a cancellation reaches another controller, and is still known after a kill" with scenarios {
  scenarios.run(main, autostart: false, () => {
    _ = prepare_route()
    (first, second) = (start_live(), start_live())
    first.type_text("n\r")
    expect shows(second, "will hold at Stop 2")
    first.type_text("c")
    expect shows(first, "Tell B not to hold at Stop 2.")
    first.signal(:kill)

    for app in [second, start_live()] {
      expect shows(app, "1 hold given, 1 cancelled, 0:00 in all.") and shows(app, "HOLD 2:00")
      app.type_text("q")
    }
  })
}

test "two controllers who cancel the same hold at once cancel it once" with scenarios {
  scenarios.run(main, autostart: false, () => {
    _ = prepare_route()
    apps = [start_live(), start_live()]
    for app in apps { app.type_text("n\r") }
    for app in apps { expect shows(app, "will hold at Stop 2") }
    for app in apps { app.type_text("c") }
    for app in apps { expect shows(app, "HOLD 2:00") }
    expect apps.count(app => screen(app).contains("Tell B not to hold")) == 1
    expect apps.count(app => screen(app).contains("No hold cancelled for B")) == 1
    for app in apps { app.type_text("q") }
  })
}

test "a cancellation that can't be saved isn't made" with scenarios {
  scenarios.run(main, autostart: false, () => {
    _ = prepare_route()
    app = start_live()
    app.type_text("n\r")
    expect shows(app, "will hold at Stop 2")
    write_file("holds.csv", "shopping list\n")
    app.type_text("c")
    expect shows(app, "No hold cancelled for B") and shows(app, "Can't read the holds")
    expect screen(app).contains("will hold") and read_file("holds.csv") == "shopping list\n"
    app.type_text("q")
  })
}

test "two controllers who give the same hold at once give it once" with scenarios {
  scenarios.run(main, autostart: false, () => {
    _ = prepare_route()
    apps = [start_live(), start_live()]
    for app in apps { app.type_text("n\r") }
    for app in apps { expect shows(app, "will hold at Stop 2") }
    expect apps.count(app => screen(app).contains("Tell B to hold")) == 1
    expect read_file("holds.csv")?.count("B2") == 1
    for app in apps { app.type_text("q") }
  })
}

test "two controllers can't hold both buses of a bunch at once" with scenarios {
  scenarios.run(main, autostart: false, () => {
    _ = prepare_route()
    write_file(
      "feed.csv",
      as_csv(steady([("A", -115), ("B", -110), ("C", -770)]), origin: Clock.now().seconds()),
    )
    apps = [start_live(), start_live()]
    apps[0].type_text("n")
    apps[1].type_text("nn")
    for app in apps { expect shows(app, "at Stop 2 for 2:00.") }
    for app in apps { app.type_text("\r") }
    for app in apps { expect shows(app, "will hold at Stop 2") }
    expect read_file("holds.csv")?.count("S2") == 1
    expect apps.count(app => screen(app).contains("No hold given")) == 1
    for app in apps { expect not screen(app).contains("HOLD") }
    for app in apps { app.type_text("q") }
  })
}

test "a hold that can't be saved isn't given" with scenarios {
  scenarios.run(main, autostart: false, () => {
    _ = prepare_route()
    app = start_live()
    write_file("holds.csv", "shopping list\n")
    app.type_text("n\r")
    expect shows(app, "No hold given to B") and shows(app, "Can't read the holds")
    expect not screen(app).contains("will hold") and read_file("holds.csv") == "shopping list\n"
    app.type_text("q")
  })
}

test "the feed is followed as it grows, vanishes and starts again" with scenarios {
  scenarios.run(main, autostart: false, () => {
    records = prepare_route()
    app = start_live()
    expect shows(app, "48 records.")

    now = Clock.now().seconds()
    added = as_lines([arrival(0, "A", 2, lap: 2), arrival(3600, "D", 0)], origin: now)
    write_file("feed.csv", records + added)
    expect shows(app, "49 records. 1 dated in the future.")

    remove_file("feed.csv")
    expect shows(app, "Can't read the records")
    write_file("feed.csv", as_csv([arrival(0, "B", 2, lap: 2)], origin: now))
    expect shows(app, "50 records.") and not screen(app).contains("Can't read")
    app.type_text("q")
  })
}

test "a command that can't work says why, before the screen opens" with scenarios {
  scenarios.run(main, autostart: false, () => {
    _ = prepare_route()
    write_file("bad.json", `{"name": "9"}`)
    for (command, exit_code, message) in [
      ("--route missing.json", 1, "can't read the route"),
      ("--route bad.json", 1, "can't read the route"),
      ("--replay feed.csv", 1, "there's no stop S"),
      ("--live missing.csv --holds holds.csv", 1, "no such file"),
      ("--live feed.csv --holds missing/holds.csv", 1, "no such file"),
      ("--live feed.csv --holds feed.csv", 1, "the hold log is invalid"),
      ("--live feed.csv", 2, "--live and --holds go together"),
      ("--seed 1 --replay feed.csv", 2, "give only one"),
      ("", 1, "can't use the terminal"),
    ] {
      outcome = run_command(command)
      expect outcome.exit_code == exit_code and outcome.stderr.contains(message)
    }
  })
}
