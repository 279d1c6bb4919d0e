// Lemmas for the claims in spaces.stet.
part of spaces

proof fn first_spaces_are_spaces(text: [u8]) {
  require is_utf8(text)

  spec kept = without_first_spaces(text)
  claim kept.size <= text.size and text[text.size - kept.size..] == kept and is_utf8(kept)
  claim is_all_spaces(text[..text.size - kept.size])

  decreases text.size

  if not has_space_at(text, 0) { return }
  width = utf8_width(text[0])
  first_spaces_are_spaces(text[width..])
}

proof fn last_spaces_are_spaces(text: [u8]) {
  require is_utf8(text)

  spec kept = without_last_spaces(text)
  claim kept.size <= text.size and text[..kept.size] == kept
  claim is_all_spaces(text[kept.size..])

  decreases text.size

  at = last_char_at(text)
  if not has_space_at(text, at) { return }
  last_spaces_are_spaces(text[..at])
  spaces_join(text[kept.size..at], text[at..])
}

proof fn spaces_join(a: [u8], b: [u8]) {
  require is_all_spaces(a), is_all_spaces(b)
  claim is_all_spaces(a + b)
}
