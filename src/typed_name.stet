// Reads the answer to a question that asks for a name.
import unicode
import ./deck { Name }

pub table Refusal   | message: Str {
  invisible         | "A name needs something that can be seen, and that one is invisible."
  control_character | "A name can't have control characters in it."
}

// Returns none for a blank answer, or fails with a Refusal. `offered` is the text that the question
// opened with.
pub fn read(typed: Str, offered: Str) -> Name? {
  // A blank removes things, so only ordinary spaces make one. This trim takes no others.
  if typed.trim().is_empty() { return none }
  if not is_visible(typed) { fail Refusal.invisible }

  // Whoever types over an invisible name can't see that there's anything to clear first.
  meant = if is_visible(offered) { typed } else { typed.trim_prefix(offered) }

  // A Name has no space of any kind at its ends, so this trim takes them all.
  Name.of(unicode.trim(meant)) else fail Refusal.control_character
}

const braille_blank: Char = '\u{2800}'

// This is no part of Name, since a saved one may be invisible.
fn is_visible(text: Str) -> Bool {
  text.char_list().any(char => {
    unicode.char_width(char) > 0
      and not (char.is_space() or char == braille_blank or unicode.is_default_ignorable(char))
  })
}
