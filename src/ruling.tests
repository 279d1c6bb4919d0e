expect Reason.of(each("x", " a note ")) is not none
expect Reason.of(each("", "   ", "\u{a0}\u{200b}\n")) is none
expect Reason.of("é".repeat(100)) is not none and Reason.of("é".repeat(100) + "x") is none
