expect trim("") == ""

test "a character is taken off just when it's blank, and only at the ends" {
  for code in 0..=0x10ffff {
    char = Char.of(u32(code)) else continue
    padded = "{char}a{char}b{char}"
    expect trim(padded) == if "{char}".is_blank() { "a{char}b" } else { padded }
  }
}

type Piece = space | tab | no_break | zero_width | letter | accented | emoji

table Piece.text(self) -> Str {
  :space      => " "
  :tab        => "\t"
  :no_break   => "\u{a0}"
  :zero_width => "\u{200b}"
  :letter     => "a"
  :accented   => "é"
  :emoji      => "🙂"
}

fn spelled(pieces: [Piece]) -> Text { pieces.map(piece => "{piece.text()}").join("") }

test "whatever lies between the first and the last visible character is kept" (
  before: List<Piece>,
  middle: List<Piece>,
  after: List<Piece>,
) {
  padding = [before, after].map(pieces => spelled(pieces.filter(piece => piece.text().is_blank())))
  id = "é{spelled(middle)}z"
  expect trim("{padding[0]}{id}{padding[1]}") == id
  expect trim(padding[0]) == ""
}
