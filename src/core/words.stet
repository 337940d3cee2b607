// The kinds of text that people write, each with its limit.

pub type Title = Text
  where not it.is_blank() and it.char_count() <= 200, "must have 1 to 200 characters"

pub type Remark = Text
  where not it.is_blank() and it.char_count() <= 2_000, "must have 1 to 2,000 characters"
