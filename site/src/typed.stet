// Words that someone typed, made safe to show beside the app's own. They're saved as they came.

const left_to_right_mark = "\u{200e}"

// This leaves out the characters that only steer the direction of text. Hebrew or Arabic letters
// also pull the figures after them out of order, so those words get a mark at each end. Unlike a
// <bdi>, that works in a title, a tooltip and the clipboard, and nothing typed can close it early.
pub fn shown(words: Str) -> Text {
  var kept = "", needs_marks = false
  for letter in words.chars {
    if is_steering(letter) { continue }
    kept.push_char(letter)
    needs_marks = needs_marks or is_right_to_left(letter)
  }

  if needs_marks { "{left_to_right_mark}{kept}{left_to_right_mark}" } else { kept }
}

// Unicode's Bidi_Control characters.
fn is_steering(letter: Char) -> Bool {
  letter is '\u{61c}' | '\u{200e}' | '\u{200f}' | '\u{202a}'..='\u{202e}' | '\u{2066}'..='\u{2069}'
}

// The blocks that Unicode keeps for right-to-left scripts.
fn is_right_to_left(letter: Char) -> Bool {
  letter is '\u{590}'..='\u{8ff}' | '\u{fb1d}'..='\u{fdff}' | '\u{fe70}'..='\u{fefe}'
    or letter is '\u{10800}'..='\u{10fff}' | '\u{1e800}'..='\u{1efff}'
}

expect shown("Ọbị's 👷\u{200d}♀ café, ₦5") == "Ọbị's 👷\u{200d}♀ café, ₦5"
expect shown("\u{202e}ibO\u{2069}") == "ibO"
expect shown("\u{5d0}\u{2029}\u{628}") == "\u{200e}\u{5d0}\u{2029}\u{628}\u{200e}"
