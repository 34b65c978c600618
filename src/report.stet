// Puts a history into words.
import json
import printf
import time { Date }
import unicode
import ./history { CapUse, CloseCall, History, Lapse, Period, Tract }
import ./lease { Finding, Lease }
import ./standing { Standing }
import ./timeline { Cap }

// A history gives only the ids of its conflicts, so the lease's findings come with it for their
// dates.
pub data Traced { history: History, findings: List<Finding> }

pub fn Traced.new(lease: Lease, as_of: Date) -> Traced {
  Traced { history: History.of(lease, as_of), findings: lease.findings }
}

table subject(cap: Cap) -> Str {
  :stoppages     => "excused stoppages"
  :idle_payments => "idle-well payments"
}

// Names come from the input, so they mustn't be able to forge a line or control the terminal.
fn line(text: Str) -> Text { "{printf.replace_control_chars(text)}\n" }

fn listed(records: [Text]) -> Text { records.join(", ") }

// Returns nothing if there are no lines.
fn section(title: Str, body: Str) -> Text {
  if body.is_empty() { return "" }
  "\n{line(title)}{body.lines().map(each => "  {each}\n").join("")}"
}

fn verdict(history: History) -> Text {
  lapsed = history.tracts.count(tract => {
    standing.counts_as_lapsed(standing.on_day(tract, tract.lapse, tract.lapse.date))
  })

  state: Text = if lapsed == 0 {
    "in force"
  } else if lapsed == history.tracts.size {
    "lapsed"
  } else {
    "lapsed on {lapsed} of {history.tracts.size} tracts"
  }

  question = history.main_question() else return state
  if lapsed > 0 { return "apparently {state}" }
  "apparently {state}, with {question.text}"
}

fn headline(history: History) -> Text {
  ending: Str = if history.is_awaiting_payment() { ", awaiting payment" } else { "" }
  var text = line("Lease {history.lease} as of {history.as_of}: {verdict(history)}{ending}")
  if history.next_lapse is some(date) { text += line("Next date it could lapse: {date}") }
  text
}

fn cause(lapse: Lapse) -> Text {
  lapse.caps_used_up.map(cap => ", with the cap on {subject(cap)} used up").join("")
}

const depending = "depending on which days its wells produced"

fn close_call_review(tract: Tract) -> Text {
  lines = tract.close_calls.filter(call => call.is_open()).map(call => {
    line(
      "{tract.name}: may have lapsed on {call.from}, {depending} (in doubt through {call.through})"
    )
  })

  lines.join("")
}

fn lapse_review(tract: Tract, lapse: Lapse) -> Text {
  if not lapse.needs_review() { return "" }

  var text = line("{tract.name}: apparent lapse on {lapse.date}{cause(lapse)}")
  if not lapse.later_production.is_empty() {
    text += line(
      "{tract.name}: later production doesn't revive it: {listed(lapse.later_production)}"
    )
  }

  if not lapse.later_records.is_empty() {
    text += line("{tract.name}: other later records don't revive it: {listed(lapse.later_records)}")
  }

  text
}

fn conflict_review(tract: Tract, dates: Map<Text, Date>) -> Text {
  lines = tract.conflicts.map(id => {
    line("{tract.name}: shown as held on {dates[id]}, but {id} finds that it lapsed then")
  })

  lines.join("")
}

fn period_row(period: Period) -> List<Text> {
  ["{period.from} to {period.through}", period.basis.label, period.clause, period.record]
}

fn early_line(date: Date) -> Text { line("or as early as {date}, {depending}") }

table unheld_days_label(state: Standing) -> Str {
  :not_held_so_far             => "not held so far"
  :awaiting_payment            => "awaiting payment"
  :awaiting_payment_and_review => "apparently lapsed, awaiting payment"
  :apparently_lapsed           => "apparently lapsed"
  :lapsed                      => "lapsed"
}

table last_lapse_label(state: Standing) -> Str {
  :not_held_so_far             => "could lapse"
  :awaiting_payment            => "awaiting payment"
  :awaiting_payment_and_review => "apparently lapsed, awaiting payment"
  :apparently_lapsed           => "apparent lapse"
  :lapsed                      => "lapsed"
}

fn lapse_line(tract: Tract, lapse: Lapse) -> Text {
  state = standing.on_day(tract, lapse, lapse.date)
  match lapse.revived_on?.plus_days(-1) {
    some(through) => line("{lapse.date} to {through}  {unheld_days_label(state)}{cause(lapse)}")
    none => line("{lapse.date} {last_lapse_label(state)}{cause(lapse)}")
  }
}

// Each lapse follows the periods that led up to it, with the first open close call among them.
fn tract_section(tract: Tract) -> Text {
  rows = unicode.format_table(tract.periods.map(period => period_row(period)), []).lines()
  calls = tract.close_calls.filter(call => call.is_open())
  var body = "", shown = 0
  for lapse in tract.lapses() {
    start = tract.periods[shown].from
    end = tract.periods.partition_point(period => period.from < lapse.date)
    for row in rows[shown..end] { body.add("{row}\n") }
    body += lapse_line(tract, lapse)
    if calls.first_where(call => start <= call.from < lapse.date) is some(call) {
      body += early_line(call.from)
    }

    shown = end
  }

  if tract.next_lapse is some(date) and date < tract.lapse.date { body += early_line(date) }
  section("Tract {tract.name}", body)
}

fn cap_line(use: CapUse) -> Text {
  limit: Text = if use.days_allowed is some(days) { "of {days}" } else { "with no cap" }
  line("{subject(use.cap)}: {use.days_used} {limit}")
}

fn reviews(traced: Traced) -> Text {
  dates: Map<Text, Date> = Map.of(traced.findings, finding => (finding.id, finding.from))
  lines = traced.history.tracts.map(tract => {
    tract.lapses().map(lapse => lapse_review(tract, lapse)).join("")
      + close_call_review(tract)
      + conflict_review(tract, dates)
  })

  section("For legal review", lines.join(""))
}

fn payments_due(history: History) -> Text {
  lines = history.tracts.filter_map(tract => {
    due = try tract.lapse.pay_by
    renew = line("{tract.name}: renew {tract.last_period().record} by {due}")
    later = tract.lapse.later_records
    if later.is_empty() { return renew }
    renew + line("{tract.name}: later records don't close the gap: {listed(later)}")
  })

  section("Payments due", lines.join(""))
}

fn settled(tract: Tract) -> Text {
  var text = ""
  for call in tract.close_calls {
    finding = call.cleared_by else continue
    text += line("{tract.name}: close call from {call.from} to {call.through} cleared by {finding}")
  }

  for lapse in tract.lapses() {
    if lapse.accepted_by is some(finding) {
      text += line("{tract.name}: lapse on {lapse.date} accepted by {finding}")
    }

    if lapse.revived_on is some(date) and lapse.revived_by is some(record) {
      text += line("{tract.name}: revived on {date} by {record}, after a lapse on {lapse.date}")
    }
  }

  text
}

pub fn whole(traced: Traced) -> Text {
  history = traced.history
  set_aside = history.set_aside.map(each => line("{each.record}: {each.reason.text}"))
  [
    headline(history),
    reviews(traced),
    payments_due(history),
    section("Settled", history.tracts.map(tract => settled(tract)).join("")),
    history.tracts.map(tract => tract_section(tract)).join(""),
    section("Days used so far", history.caps.map(use => cap_line(use)).join("")),
    section("Records set aside", set_aside.join("")),
  ].join("")
}

fn day_row(tract: Tract, date: Date) -> List<Text> {
  if tract.held_on(date) is some(period) {
    return [tract.name, period.basis.label, period.clause, period.record]
  }

  lapses = tract.lapses()
  lapse = lapses.last_where(each => each.date <= date) else return [tract.name, "not yet leased"]
  [tract.name, unheld_days_label(standing.on_day(tract, lapse, date))]
}

pub fn one_day(traced: Traced, date: Date) -> Text {
  history = traced.history
  rows = unicode.format_table(history.tracts.map(tract => day_row(tract, date)), [])
  headline(history) + reviews(traced) + payments_due(history) + section("On {date}", rows)
}

// The encoder escapes a name's line breaks, but not all that a terminal would act on.
pub fn as_json(history: History) -> Text {
  var text = ""
  for char in json.pretty(json.encode(history)).chars {
    if char == '\n' or not char.is_unsafe_to_print() {
      text.push_char(char)
    } else {
      for unit in "{char}".to_utf16() { text.add("\\u{unit.hex(4)}") }
    }
  }

  text + "\n"
}
