// The spaces that people and spreadsheets leave around a name, which nobody can see.
part proofs/spaces

// What's left of a text once the spaces at its two ends are taken off, and nothing else is. It
// mustn't use `trim` or `is_space`, since it's what they are checked against.
pub spec fn trimmed(text: [u8]) -> [u8] {
  opaque

  without_last_spaces(without_first_spaces(text))
}

spec fn without_first_spaces(text: [u8]) -> [u8] {
  decreases text.size

  if has_space_at(text, 0) { without_first_spaces(text[utf8_width(text[0])..]) } else { text }
}

spec fn without_last_spaces(text: [u8]) -> [u8] {
  decreases text.size

  at = last_char_at(text)
  if has_space_at(text, at) { without_last_spaces(text[..at]) } else { text }
}

// A character has at most four bytes.
spec fn last_char_at(text: [u8]) -> Int {
  end = text.size
  if text.is_boundary(end - 1) { return end - 1 }
  if text.is_boundary(end - 2) { return end - 2 }
  if text.is_boundary(end - 3) { end - 3 } else { end - 4 }
}

spec fn has_space_at(text: [u8], at: Int) -> Bool {
  0 <= at < text.size and utf8_whole(text, at) and is_blank_char(utf8_point(text, at))
}

spec fn is_all_spaces(text: [u8]) -> Bool {
  is_utf8(text) and every char in utf8_chars(text) { is_blank_char(char) }
}

// The harm: two ids becoming one, though they differ by more than the spaces at their ends.
pub proof fn only_spaces_are_lost(text: Str) {
  spec start = text.size - without_first_spaces(text).size
  spec end = start + trimmed(text).size
  claim 0 <= start <= end <= text.size and text.bytes[start..end] == trimmed(text)
  claim is_all_spaces(text.bytes[..start]) and is_all_spaces(text.bytes[end..])

  first_spaces_are_spaces(text)
  last_spaces_are_spaces(without_first_spaces(text))
}

// Takes off whatever `is_blank` counts as blank. `Str.trim` would leave a no-break space, and
// `unicode.trim` a zero-width one. `unicode.trim_where` claims nothing about what it leaves.
pub fn trim(text: Str) -> Str {
  claim result == trimmed(text)

  trim_end(trim_start(text))
}

fn trim_start(text: Str) -> Str {
  claim result == without_first_spaces(text)

  var kept = text
  loop {
    // Taking off a space doesn't change what's left in the end.
    invariant without_first_spaces(kept) == without_first_spaces(text)

    var rest = kept
    if not (rest.next_char() is some(char) and is_space(char)) { return kept }
    kept = rest
  }
}

fn trim_end(text: Str) -> Str {
  claim result == without_last_spaces(text)

  var kept = text
  loop {
    invariant without_last_spaces(kept) == without_last_spaces(text)

    var rest = kept
    if not (rest.next_back() is some(char) and is_space(char)) { return kept }
    kept = rest
  }
}

fn is_space(char: Char) -> Bool {
  claim result == is_blank_char(Int(char))

  char.is_space() or char is '\u{200b}'..='\u{200d}' | '\u{2060}' | '\u{feff}'
}
