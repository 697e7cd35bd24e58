// What people type may run from right to left. Unless it's set apart, it pulls the numbers and
// punctuation around it out of order.

// Sets a name apart in plain text, such as a message or an option. In markup, use `Isolated`.
pub fn isolated(name: Str) -> Text {
  // No character before Hebrew's runs from right to left, or changes the direction.
  if name.chars.all(char => char < '\u{590}') { return name }
  "\u{2068}{contained(name)}\u{2069}"
}

// Leaves out the marks that begin or end an isolate or a paragraph, by which a text could reach
// the words after it.
pub fn contained(text: Str) -> Text {
  var kept = ""
  for char in text.chars {
    if char is not '\u{2066}'..='\u{2069}' | '\u{2029}' { kept.push_char(char) }
  }

  kept
}

expect isolated("Diyarbakır") == "Diyarbakır"
expect isolated("مكة") == "\u{2068}مكة\u{2069}"
expect isolated("Fez\u{2069}\u{202e}") == "\u{2068}Fez\u{202e}\u{2069}"
