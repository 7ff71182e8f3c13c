// A phrase that may have a time or a duration in it, as in "Since 9:25 AM, then Farm". A table
// shows its `text()`, but only searches its `words`, since a time's digits would be taken for a
// team's number.
import fields

// `time` goes into `words` at the byte `time_at`.
pub data TimedPhrase { words: Text = "", time: Text = "", time_at: Size = 0 }

pub TimedPhrase is fields.Fields

pub fn TimedPhrase.new(words: Str, time: Str) -> TimedPhrase {
  TimedPhrase { words, time: " {time}", time_at: words.size }
}

pub fn TimedPhrase.followed_by(self, more: Str) -> TimedPhrase {
  TimedPhrase { ..self, words: "{@words}{more}" }
}

pub fn TimedPhrase.text(self) -> Text { "{@words[..@time_at]}{@time}{@words[@time_at..]}" }

test "the time is shown where it was put, and isn't among the words" {
  phrase = TimedPhrase("Since", "9:25 AM").followed_by(", then Farm")
  expect phrase.text() == "Since 9:25 AM, then Farm" and phrase.words == "Since, then Farm"
}
