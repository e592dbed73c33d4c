// Three lines about the selected bus: the hold that's offered or marked and its case, or why
// there's no offer.
import extra/term_ui as ui
import extra/tui { Run, Style }
import ./advice { Mark, Offer }
import ./desk { Desk }
import ./display { gap_chart, holding, marked, minutes, muted, rounded }
import ./forecast
import ./holds { Hold }
import ./names { Phrase, Piece }

pub fn show(desk: Desk, selected: Size?) {
  ui.column(height: :fixed(3), () => {
    bus = selected else return ui.label("No buses are reporting.", style: muted)
    if desk.outlook.offer_for(bus) is some(offer) { return show_offer(desk, offer) }
    if desk.outlook.mark_for(bus) is some(mark) {
      show_mark(desk, mark)
    } else {
      display.line(why_no_offer(desk, bus))
      display.line(prospect(desk, bus))
    }

    trip = desk.outlook.situation.buses[bus].trip
    allowance = desk.outlook.situation.buses[bus].allowance(desk.ledger)
    display.line(
      [:words("Trip "), :id(trip), :words(" has {minutes(allowance)} of holding left.")],
      muted,
    )
  })
}

fn show_offer(desk: Desk, offer: Offer) {
  hold = offer.hold
  timing = if desk.outlook.forecast.call_on_trip(offer.bus, hold.stop) is some(due) {
    "It's due in {minutes(rounded(due.arrives))}"
  } else {
    "It's there now"
  }

  headline: Phrase = [
    :words("Hold "),
    :id(hold.bus),
    :words(" at "),
    :stop(desk.stop_name(hold.stop)),
    :words(" for {minutes(hold.seconds)}. {timing}."),
  ]

  display.line(headline, Style { ..holding, bold: true })
  ui.label(figures(offer.saved, offer.aboard, offer.delay()))

  held = forecast.project(desk.route(), desk.outlook.situation.with_hold(offer.bus, hold))
  var charts: List<Run> = [Run { text: "Its gap if left ", style: muted }]
  charts.append(gap_chart(desk.outlook, desk.outlook.forecast, offer.bus))
  charts.push(Run { text: "   if held ", style: muted })
  charts.append(gap_chart(desk.outlook, held, offer.bus))
  ui.styled_text(charts, wraps: false)
}

fn show_mark(desk: Desk, mark: Mark) {
  hold = mark.hold
  headline: Phrase = [
    :id(hold.bus),
    :words("'s hold of {minutes(hold.seconds)} at "),
    :stop(desk.stop_name(hold.stop)),
    :words(" no longer helps."),
  ]

  display.line(headline, marked)
  has_count = desk.outlook.situation.buses[mark.bus].has_count
  ui.label(figures(mark.saved, if has_count { mark.aboard } else { none }, mark.delay()))
}

// If the number aboard isn't known, `delay` is the least that it could be.
fn figures(saved: Int, aboard: Int?, delay: Int) -> Text {
  riders = if aboard is some(count) { "the {count} aboard" } else { "those aboard at least" }
  "Saves {rider_minutes(saved)} rider-minutes of waiting, and costs {riders} {rider_minutes(delay)}."
}

fn rider_minutes(seconds: Int) -> Text {
  text = (F64(seconds) / 60.0).to_fixed(1)
  if text == "-0.0" { "0.0" } else { text }
}

expect [-3, -2].map(seconds => rider_minutes(seconds)) == ["-0.1", "0.0"]

fn why_no_offer(desk: Desk, position: Size) -> Phrase {
  situation = desk.outlook.situation
  bus = situation.buses[position]
  name = Piece.id(bus.name)
  match advice.why_no_offer(desk.ledger, situation, desk.outlook.forecast, position) {
    :between_trips => [name, :words(" is waiting for its next trip to be reported.")]
    :in_doubt => [name, :words("'s trip is in doubt, so no hold is offered.")]
    :open_hold(hold) => about_hold(desk, hold)
    :overdue => {
      place = Piece.stop(desk.stop_name(bus.stop))
      [name, :words(" has sent nothing since "), place, :words(", so no hold is offered.")]
    }
    :unseen_stop(stop) => {
      place = Piece.stop(desk.stop_name(stop))
      [:words("No holds are offered until a bus has been seen at "), place, :words(".")]
    }
    :nothing_left => [name, :words(" can't be held again on this trip.")]
    :no_count => [name, :words(" has no passenger count, so no hold is offered.")]
    :no_chance => [name, :words(" isn't near an approved stop on this trip.")]
    :other_overdue(other) => [
      name,
      :words(" isn't offered a hold, because "),
      :id(other),
      :words(" is overdue and may not be coming."),
    ]
    :not_worthwhile => {
      [
        :words("Holding "),
        name,
        :words(" now wouldn't save more waiting than it costs those aboard."),
      ]
    }
  }
}

fn about_hold(desk: Desk, hold: Hold) -> Phrase {
  (name, place) = (Piece.id(hold.bus), Piece.stop(desk.stop_name(hold.stop)))
  if hold.served is some(served) {
    [name, :words("'s hold at "), place, :words(" was cancelled after {minutes(served)}.")]
  } else {
    [name, :words(" has been given a hold of {minutes(hold.seconds)} at "), place, :words(".")]
  }
}

fn prospect(desk: Desk, bus: Size) -> Phrase {
  call = desk.outlook.first_bunching(bus)
    else return [:words("It's projected to keep clear of the bus in front.")]
  leader: Piece = if call.leader is some(ahead) {
    :id(desk.outlook.situation.buses[ahead].name)
  } else {
    :words("another")
  }

  [
    :words("It's projected to be {minutes(rounded(call.gap))} behind "),
    leader,
    :words(" at "),
    :stop(desk.stop_name(call.stop)),
    :words(", in {minutes(rounded(call.arrives))}."),
  ]
}
