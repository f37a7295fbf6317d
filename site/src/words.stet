// The wording and the small parts that several screens share.
import locale
import time { Date }
import ../../src/pipeline { Upshot }
import ../../src/story { EventKind }

// Leaves out the year if it's this one.
pub fn short_date(day: Date, today: Date) -> Text {
  locale.date(day, if day.year == today.year { :month_and_day } else { :medium })
}

pub fn signed(number: Int) -> Text {
  if number > 0 { "+{number}" } else if number < 0 { "−{-number}" } else { "0" }
}

pub view EventBadge(kind: EventKind) {
  match kind {
    :won => <span class="badge hue-1">"Won from a rival"</span>
    :counted => <span class="badge success">"Counted +1"</span>
    :lapsed => <span class="badge warning">"Didn't last"</span>
    :lost => <span class="badge danger">"Lost −1"</span>
    :swapped => <span class="badge">"Swap"</span>
    :filled => <span class="badge">"Empty tap"</span>
    :moved => <span class="badge">"Moved"</span>
  }
}

pub table upshot_label(upshot: Upshot) -> Str {
  :counted   => "Counted"
  :waiting   => "Waiting"
  :swapped   => "Swap"
  :filled    => "Empty tap"
  :moved     => "Moved"
  :lapsed    => "Didn't last"
  :lost      => "Counted, then lost"
  :declined  => "They said no"
  :withdrawn => "Withdrawn"
}

pub table upshot_tone(upshot: Upshot) -> Literal {
  :counted => "success"
  :waiting => "hue-1"
  :lapsed  => "warning"
  :lost    => "danger"
  else     => ""
}

pub view MineOrAll(edit mine: Bool) {
  <div class="segmented" role="group" aria-label="Whose">
    <button aria-pressed={not @mine} on.click={@mine = false}>"Everyone's"</button>
    <button aria-pressed={@mine} on.click={@mine = true}>"Mine"</button>
  </div>
}
