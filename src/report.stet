// Puts a history into words.
import json
import printf
import time { Date }
import unicode
import ./history { CapUse, History, Lapse, Period, Tract }
import ./timeline { Cap }

table subject(cap: Cap) -> Str {
  :stoppages     => "excused stoppages"
  :idle_payments => "idle-well payments"
}

// Names come from the input, so they mustn't be able to forge a line or control the terminal.
fn line(text: Str) -> Text { "{printf.replace_control_chars(text)}\n" }

fn listed(records: [Text]) -> Text { records.join(", ") }

// Returns nothing if there are no lines.
fn section(title: Str, body: Str) -> Text {
  if body.is_empty() { return "" }
  "\n{line(title)}{body.lines().map(each => "  {each}\n").join("")}"
}

fn headline(history: History) -> Text {
  lapsed = history.tracts.count(tract => tract.lapse.has_come)
  verdict: Text = if not history.needs_review() {
    "in force"
  } else if lapsed == 0 {
    "apparently in force, with a close call"
  } else if lapsed == history.tracts.size {
    "apparently lapsed"
  } else {
    "apparently lapsed on {lapsed} of {history.tracts.size} tracts"
  }

  var text = line("Lease {history.lease} as of {history.as_of}: {verdict}")
  if history.next_lapse is some(date) { text += line("Next date it could lapse: {date}") }
  text
}

fn cause(lapse: Lapse) -> Text {
  lapse.caps_used_up.map(cap => ", with the cap on {subject(cap)} used up").join("")
}

const depending = "depending on which days its wells produced"

fn close_call_review(tract: Tract) -> Text {
  lines = tract.close_calls.map(call => {
    line(
      "{tract.name}: may have lapsed on {call.from}, {depending} (in doubt through {call.through})"
    )
  })

  lines.join("")
}

fn lapse_review(tract: Tract) -> Text {
  lapse = tract.lapse
  if not lapse.has_come { return "" }

  var text = line("{tract.name}: apparent lapse on {lapse.date}{cause(lapse)}")
  if not lapse.later_production.is_empty() {
    text += line(
      "{tract.name}: later production doesn't revive it: {listed(lapse.later_production)}"
    )
  }

  if not lapse.later_records.is_empty() {
    text += line("{tract.name}: other later records don't revive it: {listed(lapse.later_records)}")
  }

  text
}

fn period_row(period: Period) -> List<Text> {
  ["{period.from} to {period.through}", period.basis.label, period.clause, period.record]
}

fn early_line(date: Date) -> Text { line("or as early as {date}, {depending}") }

fn tract_section(tract: Tract, as_of: Date) -> Text {
  lapse = tract.lapse
  ending: Str = if lapse.has_come { "apparent lapse" } else { "could lapse" }
  var body = unicode.format_table(tract.periods.map(period => period_row(period)), [])
  body += line("{lapse.date} {ending}{cause(lapse)}")
  if tract.past_close_call(as_of) is some(date) { body += early_line(date) }
  if tract.next_lapse is some(date) and date < lapse.date { body += early_line(date) }
  section("Tract {tract.name}", body)
}

fn cap_line(use: CapUse) -> Text {
  limit: Text = if use.days_allowed is some(days) { "of {days}" } else { "with no cap" }
  line("{subject(use.cap)}: {use.days_used} {limit}")
}

fn reviews(history: History) -> Text {
  lines = history.tracts.map(tract => lapse_review(tract) + close_call_review(tract))
  section("For legal review", lines.join(""))
}

pub fn whole(history: History) -> Text {
  set_aside = history.set_aside.map(each => line("{each.record}: {each.reason.text}"))
  [
    headline(history),
    reviews(history),
    history.tracts.map(tract => tract_section(tract, history.as_of)).join(""),
    section("Days used so far", history.caps.map(use => cap_line(use)).join("")),
    section("Records set aside", set_aside.join("")),
  ].join("")
}

fn day_row(tract: Tract, date: Date) -> List<Text> {
  if tract.held_on(date) is some(period) {
    return [tract.name, period.basis.label, period.clause, period.record]
  }

  if date < tract.lapse.date { return [tract.name, "not yet leased"] }
  [tract.name, if tract.lapse.has_come { "apparently lapsed" } else { "not held so far" }]
}

pub fn one_day(history: History, date: Date) -> Text {
  rows = unicode.format_table(history.tracts.map(tract => day_row(tract, date)), [])
  headline(history) + reviews(history) + section("On {date}", rows)
}

// The encoder escapes a name's line breaks, but not all that a terminal would act on.
pub fn as_json(history: History) -> Text {
  var text = ""
  for char in json.pretty(json.encode(history)).chars {
    if char == '\n' or not char.is_unsafe_to_print() {
      text.push_char(char)
    } else {
      for unit in "{char}".to_utf16() { text.add("\\u{unit.hex(4)}") }
    }
  }

  text + "\n"
}
