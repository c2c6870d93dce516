// The reasons why a tool or a word can be refused. app.stet has the message for each.

pub type Refusal =
  | too_short
  | too_near
  | tube_too_long
  | wall_full
  | too_many_clips
  | no_pattern(Text)
  | no_letters
  | word_too_long
