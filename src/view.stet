// What the screen shows, and what each key does.
import extra/term_ui as ui
import extra/tui { Run, Style }
import ./bus_detail
import ./bus_table
import ./desk { Desk }
import ./diagram { Marker }
import ./display { clock, gap_style, holding, marked, minutes, muted, strong }
import ./holds { Hold }
import ./names { Phrase }
import ./outlook
import ./score { Score }

const notice_time = 6s
const poll_interval = 1s

// The clock moves on by `step` seconds in each `period`.
table Speed | title: Str | period: Duration | step: Int {
  real_time | "×1"       | 1s               | 1
  slow      | "×5"       | 200ms            | 1
  brisk     | "×10"      | 200ms            | 2
  fast      | "×30"      | 200ms            | 6
  fastest   | "×120"     | 200ms            | 24
}

pub type App {
  desk: Desk,
  speed: Speed = :brisk,
  is_paused: Bool = false,
  // A name and not a row, since the rows move as the buses do.
  selected_name: Text = "",
  // What the last key did.
  notice: Phrase = [],
}

pub fn App.new(take desk: Desk) -> App { App { desk } }

// Returns the selected bus's position in the situation.
fn App.selected(self) -> Size? {
  @desk.outlook.situation.buses.find_where(bus => bus.name == @selected_name)
}

fn App.select(edit self, bus: Size) { @selected_name = @desk.outlook.situation.buses[bus].name }

pub fn show(edit app: App) {
  hold_keys(edit app)
  if app.desk.source is not :live(_) {
    run_clock(edit app)
  } else if ui.every("poll", poll_interval) {
    app.desk.catch_up(Clock.now().seconds())
  }

  header(app)
  ui.canvas(height: :fixed(diagram.height), (edit frame) => {
    diagram.draw(edit frame, app.desk.route(), markers(app))
  })

  if bus_table.show(app.desk, app.selected()) is some(bus) { app.select(bus) }
  ui.separator()
  bus_detail.show(app.desk, app.selected())
  ui.separator()
  score_line("Last hour", app.desk.outlook.recent_score)
  score_line("All day  ", app.desk.outlook.score)
  warnings(app.desk)
  notice_line(edit app)
  if ui.is_pressed(:char('q'), help: "quit") { ui.quit() }
  ui.key_help()
}

fn hold_keys(edit app: App) {
  can_hold = app.desk.source is not :replay(_)
  if ui.is_pressed(:enter, help: if can_hold { "give hold" } else { "" }) { app.give_hold() }
  if ui.is_pressed(:char('c'), help: if can_hold { "cancel" } else { "" }) { app.cancel_hold() }
  if ui.is_pressed(:char('n'), help: "next offer") { app.select_next_advice() }
}

fn App.give_hold(edit self) {
  bus = @selected() else return
  hold = @desk.give(bus) catch e {
    @notice = [:words("No hold given to "), :id(@selected_name), :words(": {e.reason}.")]
    return
  }

  @tell(hold, "to hold at", " for {minutes(hold.seconds)}.")
}

// Says what to tell the hold's driver, with the stop's name between `order` and `ending`.
fn App.tell(edit self, hold: Hold, order: Str, ending: Str) {
  place = @desk.stop_name(hold.stop)
  @notice = [:words("Tell "), :id(hold.bus), :words(" {order} "), :stop(place), :words(ending)]
}

fn App.cancel_hold(edit self) {
  // The last poll may be out of date, and time that has been served since mustn't be given back.
  if @desk.source is :live(_) { @desk.catch_up_on_records(Clock.now().seconds()) }
  bus = @selected() else {
    @notice = [:words("No hold cancelled: no bus is selected.")]
    return
  }

  hold = @desk.cancel(bus) catch e {
    @notice = [:words("No hold cancelled for "), :id(@selected_name), :words(": {e.reason}.")]
    return
  }

  if hold.served == 0 {
    @tell(hold, "not to hold at", ".")
  } else {
    @tell(hold, "to leave", " now.")
  }
}

// Goes through the marked holds and then the offers, starting with the one that matters most.
fn App.select_next_advice(edit self) {
  buses = @desk.outlook.marks.map(mark => mark.bus) + @desk.outlook.offers.map(offer => offer.bus)
  if buses.is_empty() {
    @notice = [:words("No holds are offered just now.")]
    return
  }

  current = buses.find_where(bus => @selected() == bus)
  @select(buses[if current is some(position) { (position + 1) % buses.size } else { 0 }])
}

fn notice_line(edit app: App) {
  if app.notice.is_empty() { return ui.text(totals(app.desk), style: muted) }
  display.line(app.notice, strong)

  // The timer is named after the notice, so a new notice gets its full time.
  if ui.after("{app.notice}", notice_time) { app.notice.clear() }
}

fn totals(desk: Desk) -> Text {
  var parts = List<Text>()
  if desk.source is not :replay(_) {
    holds = desk.ledger.holds
    parts.push("{holds.size.with_noun("hold", "holds")} given,")
    cancelled = holds.count(hold => hold.is_cancelled())
    if cancelled > 0 { parts.push("{cancelled.with_commas()} cancelled,") }
    parts.push("{minutes(holds.sum(hold => hold.charged()))} in all.")
  }

  if desk.source.feed() is some(feed) { parts.push("{feed.used.with_noun("record", "records")}.") }

  // A feed whose clock or time zone is wrong would otherwise look like one with no buses.
  if desk.source is :live(live) and live.feed.waiting() > 0 {
    parts.push("{live.feed.waiting()} dated in the future.")
  }

  parts.join(" ")
}

fn warnings(desk: Desk) {
  if desk.trouble is some(trouble) { ui.label(trouble, style: Style { color: :red, bold: true }) }
  if desk.source.feed() is some(feed) and feed.last_problem is some(problem) {
    ui.label("Skipped {feed.skipped}, last {problem}", style: Style { color: :yellow })
  }
}

fn run_clock(edit app: App) {
  if ui.is_pressed(:char(' '), help: if app.is_paused { "go on" } else { "pause" }) {
    app.is_paused = not app.is_paused
  }

  if ui.is_pressed(:char('+'), help: "faster") or ui.is_pressed(:char('=')) {
    app.speed = Speed.all[min(Int(app.speed) + 1, Speed.all.size - 1)]
  }

  if ui.is_pressed(:char('-'), help: "slower") { app.speed = Speed.all[max(Int(app.speed) - 1, 0)] }
  if not app.is_paused and ui.every("clock", app.speed.period) { app.desk.play(app.speed.step) }
}

fn header(app: App) {
  ui.row(gap: 2, () => {
    ui.label(app.desk.route().name, style: strong, width: :fill)
    marks = app.desk.outlook.marks.size
    if marks > 0 {
      ui.label(marks.with_noun("marked hold", "marked holds"), style: marked)
    }

    offers = app.desk.outlook.offers.size
    if offers > 0 {
      ui.label(offers.with_noun("offer", "offers"), style: Style { ..holding, bold: true })
    }

    ui.label(mode(app), style: muted)
    ui.label(clock(app.desk.now + (app.desk.source.feed()?.utc_offset else 0)), style: strong)
  })
}

fn mode(app: App) -> Text {
  pace = if app.desk.has_ended() {
    "ended"
  } else if app.is_paused {
    "paused"
  } else {
    app.speed.title
  }

  match app.desk.source {
    :practice(_) => "Practice {pace}"
    :replay(_) => "Replay {pace}"
    :live(_) => "Live"
  }
}

fn markers(app: App) -> List<Marker> {
  buses = app.desk.outlook.situation.buses
  app.desk.outlook.situation.running_order(app.desk.route()).map(bus => Marker {
    name: buses[bus].name,
    progress: outlook.progress(app.desk.route(), buses[bus]),
    style: gap_style(app.desk.outlook, bus),
    is_selected: app.selected() == bus,
  })
}

// With three waits of ten minutes or more, this fills all 80 columns.
fn score_line(title: Str, score: Score?) {
  waits = score else return ui.label("{title}  no gaps to score yet", style: muted)
  runs: List<Run> = [
    Run { text: "{title}  average wait ", style: muted },
    Run { text: minutes(waits.actual), style: strong },
    Run { text: "  if evenly spaced ", style: muted },
    Run { text: minutes(waits.even) },
    Run { text: "  lost to uneven gaps ", style: muted },
    Run { text: minutes(waits.actual - waits.even), style: strong },
  ]

  ui.styled_text(runs, wraps: false)
}
