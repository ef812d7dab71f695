// What people write on a revision, a review or a report.

// ReportNote's message has to spell this out.
const max_chars = 2000

// A NUL in one is left for the database to refuse.
pub type Remark = Text where it.char_count() <= max_chars

// The database would refuse a NUL too, but only after the refusals that have to follow a report's
// 400.
pub type ReportNote = Text
  where it.char_count() <= max_chars and not it.has(0),
    "must have at most 2,000 characters, and no NUL"
