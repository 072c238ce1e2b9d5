// Members only know an account by its name, so no two may look the same.
import unicode

// Two names are the same if they differ only in capitals, in extra spaces, or in what can't be
// seen.
pub fn name_key(name: Str) -> Text {
  var visible = ""
  for letter in name.chars {
    if not unicode.is_default_ignorable(letter) { visible.push_char(letter) }
  }

  unicode.name_key(unicode.words(visible).join(" "))
}

expect name_key("Obi Eze")
  == name_key(each(" OBI  eze ", "Obi\teze", "Obi\u{a0}Eze", "O\u{200b}bi Eze"))

expect name_key("Ọbi") == name_key(each("ọBI", "O\u{323}bi"))
expect name_key("Obi Eze") != name_key(each("ObiEze", "Obi", "Eze Obi", "Ọbi Eze"))
