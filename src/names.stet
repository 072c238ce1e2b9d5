// Members only know an account by its name, so no two may look the same.
import unicode

// The name without what can't be seen, and with one space between its words. A new name is saved
// like this, but one from an earlier release may not have been.
pub fn cleaned(name: Str) -> Text {
  var visible = ""
  for letter in name.chars {
    if letter.is_space() or letter == blank_braille_cell {
      visible.push(' ')
    } else if not is_invisible(letter) {
      visible.push_char(letter)
    }
  }

  unicode.words(visible).join(" ")
}

const blank_braille_cell = '\u{2800}'

// The last two stand in for an object and for a note of music, and draw nothing.
fn is_invisible(letter: Char) -> Bool {
  unicode.is_default_ignorable(letter)
    or unicode.category(letter) is :control | :format
    or letter is '\u{fffc}' | '\u{1d159}'
}

// Changing a name to one that reads alike is no change. Other capitals are one.
pub fn read_alike(a: Str, b: Str) -> Bool { cleaned(a) == cleaned(b) }

// Two accounts' names are the same if, once cleaned, they differ at most in capitals.
pub fn name_key(name: Str) -> Text { unicode.name_key(cleaned(name)) }

expect cleaned(" Ngọzị\u{2800}\u{200b} O\u{323}kafor\u{202e}\n") == "Ngọzị O\u{323}kafor"
expect cleaned(each("", " ", "\u{3164}", "\u{2800}", "\u{0}\u{1d159}")) == ""

expect name_key("Obi Eze")
  == name_key(each(" OBI  eze ", "Obi\teze", "Obi\u{a0}Eze", "O\u{200b}bi Eze", "Obi\u{2800}Eze"))

expect name_key("Ọbi") == name_key(each("ọBI", "O\u{323}bi"))
expect name_key("Obi Eze") != name_key(each("ObiEze", "Obi", "Eze Obi", "Ọbi Eze"))

test "cleaning a name again changes nothing, and only an empty one is blank" (name: Text) {
  clean = cleaned(name)
  expect cleaned(clean) == clean and clean.is_blank() == clean.is_empty()
}
