// Whether a visit's date lets it win a pitch. The visit form and the server have to agree on this.
import time { Date }

// A visit doesn't win a pitch that was opened after it. One that's dated today is never too early,
// even if the date has gone back since the pitch.
pub fn is_too_early_to_win(day: Date, opened: Date, today: Date) -> Bool {
  day < opened and day < today
}
