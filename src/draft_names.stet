// A draft's name also names its exported file, so no two may differ only in case or punctuation.
import unicode
import ./draft { Draft }

// The name in lower case, with a hyphen for each run of spaces and punctuation.
pub fn file_stem(name: Str) -> Text {
  var spaced = ""
  for char in unicode.name_key(name).chars {
    is_in_word = unicode.is_printable(char) and not unicode.is_punctuation_or_symbol(char)
    spaced.push_char(if is_in_word { char } else { ' ' })
  }

  spaced.words().list().join("-")
}

// Says why a draft can't have this name. `own` is that draft's place, if it's in the list.
pub fn objection(name: Str, drafts: [Draft], own: Size? = none) -> Text? {
  stem = file_stem(name)
  if stem.is_empty() { return "A name needs a letter or a digit." }
  for index, other in drafts {
    if index != own and file_stem(other.name) == stem {
      return "There's already a draft called {other.name}."
    }
  }

  none
}

pub fn unused(drafts: [Draft]) -> Text {
  var number = drafts.size + 1
  while objection("Draft {number}", drafts) is not none { number += 1 }
  "Draft {number}"
}
