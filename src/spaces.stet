// The spaces that people and spreadsheets leave around a name, which nobody can see.
import unicode

// Takes off whatever `is_blank` counts as blank. `Str.trim` would leave a no-break space, and
// `unicode.trim` a zero-width one.
pub fn trim(text: Str) -> Str { unicode.trim_where(text, char => is_space(char)) }

fn is_space(char: Char) -> Bool {
  claim result == is_blank_char(Int(char))

  char.is_space() or char is '\u{200b}'..='\u{200d}' | '\u{2060}' | '\u{feff}'
}
