// What makes a person's name acceptable. Members only know an account by its name, so no two may
// look the same. From the form to the table of names, a name takes these steps:
// 1. It arrives as a `TypedName`, in an invitation or a correction.
// 2. `checked` cleans it, and makes it a `UserName`, which is with the saved types in state.stet.
// 3. `check_is_free` refuses it if it's another account's.
// 4. people.stet saves it, unless it's `read_alike` with the name that's there.
// For an admin whom the settings add, `of_first_admin` and `first_free` take the place of 2 and 3.
import calls
import settings
import unicode
import ./state { State, UserName }

// The limits are on the cleaned form, so this can be longer, or have nothing visible in it. A form
// refuses a blank one before it's sent. A `where` only takes its message in quotes, so this,
// `UserName` and `checked` can't share a constant.
pub type TypedName = Text where not it.is_blank(), "Enter a name of up to 100 characters."

pub fn checked(typed: TypedName) -> UserName {
  UserName.of(cleaned(typed))
    else fail calls.invalid("Enter a name of up to 100 characters.", field: "name")
}

// An account's own name is free for it, so its capitals can be changed.
pub fn check_is_free(db: State, name: Str, for_account: Str) {
  if accounts_named(db, name).any(id => id != for_account) {
    fail calls.invalid(
      "Another account has that name. Add a surname, so that members can tell them apart.",
      field: "name",
    )
  }
}

fn accounts_named(db: State, name: Str) -> List<Text> {
  db.names.all_with_key(it => it.name_key, name_key(name)).keys()
}

// ## An admin whom the settings add

pub fn of_first_admin() -> UserName {
  name = cleaned(settings.text("ADMIN_NAME") else "")
  if name.is_empty() { return "Admin" }
  UserName.of(name) else fail settings.invalid("ADMIN_NAME", "can have up to 100 characters")
}

// The name itself, or else the name and the first free number from 2. A long name is cut to fit.
pub fn first_free(db: State, wanted: UserName) -> UserName {
  var name = copy wanted, number = 2
  while not accounts_named(db, name).is_empty() {
    ending: Text = " {number}"
    name = UserName(cleaned("{wanted.first_chars(100 - ending.size)}{ending}"))
    number += 1
  }

  name
}

// ## Cleaning and comparing

// The name without what can't be seen, and with one space between its words. A new name is saved
// like this, but one from an earlier release may not have been.
pub fn cleaned(name: Str) -> Text {
  var visible = ""
  for letter in name.chars {
    if letter.is_space() or letter == blank_braille_cell {
      visible.push(' ')
    } else if not is_invisible(letter) {
      visible.push_char(letter)
    }
  }

  unicode.words(visible).join(" ")
}

const blank_braille_cell = '\u{2800}'

// The last two stand in for an object and for a note of music, and draw nothing.
fn is_invisible(letter: Char) -> Bool {
  unicode.is_default_ignorable(letter)
    or unicode.category(letter) is :control | :format
    or letter is '\u{fffc}' | '\u{1d159}'
}

// Changing a name to one that reads alike is no change. Other capitals are one.
pub fn read_alike(a: Str, b: Str) -> Bool { cleaned(a) == cleaned(b) }

// Two accounts' names are the same if, once cleaned, they differ at most in capitals.
pub fn name_key(name: Str) -> Text { unicode.name_key(cleaned(name)) }

expect cleaned(" Ngọzị\u{2800}\u{200b} O\u{323}kafor\u{202e}\n") == "Ngọzị O\u{323}kafor"
expect cleaned(each("", " ", "\u{3164}", "\u{2800}", "\u{0}\u{1d159}")) == ""

expect name_key("Obi Eze")
  == name_key(each(" OBI  eze ", "Obi\teze", "Obi\u{a0}Eze", "O\u{200b}bi Eze", "Obi\u{2800}Eze"))

expect name_key("Ọbi") == name_key(each("ọBI", "O\u{323}bi"))
expect name_key("Obi Eze") != name_key(each("ObiEze", "Obi", "Eze Obi", "Ọbi Eze"))

test "cleaning a name again changes nothing, and only an empty one is blank" (name: Text) {
  clean = cleaned(name)
  expect cleaned(clean) == clean and clean.is_blank() == clean.is_empty()
}
