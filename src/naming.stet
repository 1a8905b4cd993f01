// The screens show people and duties only by name, so a name is judged by how it looks there.
import unicode

// Names have the same key if they differ only in case, in spacing or in characters that don't show.
pub fn key_of(name: Str) -> Text {
  var shown = ""
  for character in name.chars {
    if not is_invisible(character) { shown.push_char(character) }
  }

  unicode.name_key(unicode.words(shown).join(" "))
}

fn is_invisible(character: Char) -> Bool {
  unicode.is_default_ignorable(character)
    or (unicode.category(character) is :control and not character.is_space())
}

// A browser draws everything after this backwards, to the end of the line.
const right_to_left_override = "\u{202e}"

pub fn is_readable(name: Str) -> Bool {
  not key_of(name).is_empty() and not name.contains(right_to_left_override)
}
