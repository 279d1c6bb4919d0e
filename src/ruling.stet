// The office's decision about one record.
import ./mark { Mark }

// A reason can say something private about a child, so it mustn't go in the log or the merged file.
pub type Reason = Text
  where not it.is_blank(), "can't be blank", it.size <= 200, "can have at most 200 bytes"

// `by` is the member's name, which is kept after they're removed.
pub data Ruling { mark: Mark, reason: Reason, by: Text, at: Moment, is_lapsed: Bool = false }
