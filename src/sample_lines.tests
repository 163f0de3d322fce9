// Writes lines of events for tests. Their values are given as JSON, so that they can be wrong.

pub fn line(event: Str, fields: Str, home: Str = "Ash", away: Str = "Birch") -> Text {
  rest = if fields.is_empty() { "" } else { ", {fields}" }
  "\{\"event\": \"{event}\", \"home\": \"{home}\", \"away\": \"{away}\"{rest}}"
}

pub fn adjustment(team: Str, total: Str) -> Text {
  "\{\"event\": \"adjustment\", \"team\": \"{team}\", \"points_adjustment\": {total}}"
}
