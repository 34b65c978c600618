// Short ways for tests to read a history or a report.
import ./history { History, Tract }

pub fn period_lines(tract: Tract) -> List<Text> {
  tract.periods.map(period => "{period.from} {period.through} {period.clause} {period.record}")
}

// Each record that's set aside, and why.
pub fn reasons(history: History) -> List<Text> {
  history.set_aside.map(aside => "{aside.record} {aside.reason.name}")
}

// The lines under a title, without their indentation.
pub fn lines_under(title: Str, printed: Str) -> List<Text> {
  (_, after) = printed.cut_text("\n{title}\n")
  rest = after else return []
  rest.cut_text("\n\n").0.lines().map(each => "{each.trim()}")
}
