// A pub's diary, where a mistake can also be taken back.
import calls
import icons { Icon }
import time { Date }
import widgets/dialog
import ../../src/corrections
import ../../src/diary { Entry, Exposure, EntryKind, Move, TapNews }
import ./words { EventBadge, short_date }

const entries_at_a_time = 15

pub view PubDiary(pub_id: Text, today: Date) {
  var limit: Size = entries_at_a_time
  live latest = Server.diary.at_pub(pub_id, @limit)
  live kept = calls.keep_previous(@latest)

  <section>
    <h2>"Diary"</h2>
    if @kept.value is some(loaded) {
      if loaded.entries.is_empty() {
        <p class="empty">"Visits and pitches will be listed here."</p>
      }
      <ol class="diary">
        for entry in loaded.entries { <DiaryEntry entry={entry} today={today}/> }
      </ol>
      if loaded.has_more {
        <div><button on.click={@limit += entries_at_a_time}>"Show earlier entries"</button></div>
      }
    }
  </section>
}

view DiaryEntry(entry: Entry, today: Date) {
  <li class.struck={entry.taken_back is not none} tabindex="-1">
    <time>{short_date(entry.day, today)}</time>
    <span class="mark"><EntryIcon what={entry.what}/></span>
    <div>
      <p class="headline">{headline(entry)}</p>
      for at, news in entry.news key at { <NewsLine news={news} today={today}/> }
      if not entry.note.is_blank() { <p class="note muted">{entry.note}</p> }
      if entry.taken_back is some(it) {
        <small class="muted">
          "Taken back by {it.who}"
          if it.day is some(day) { " on {short_date(day, today)}" }
        </small>
      }
    </div>
    if entry.may_take_back {
      <button
        class="small"
        aria-label="Take back: {headline(entry)}"
        on.click={await take_back(entry)}
      >
        "Take back"
      </button>
    }
  </li>
}

fn take_back(entry: Entry) {
  if entry.what is :decided(_, _, _, pitch_id) {
    if await dialog.confirm(
      "Take back this result?",
      detail: "The pitch will be open again.",
      accept: "Take it back",
    ) {
      await Server.corrections.take_back_result(pitch_id, entry.id)
    }
  } else if await dialog.confirm(
    "Take back this visit?",
    detail: "The taps and the figures go back to how they were before it.",
    accept: "Take it back",
    is_destructive: true,
  ) {
    await Server.corrections.take_back_visit(entry.id)
  }
}

fn headline(entry: Entry) -> Text {
  who = entry.who
  match entry.what {
    :tap_added(tap, beer) => "{who} added tap {tap}, with {beer else "nothing on it"}"
    :pitched(tap, beer) => "{who} pitched {beer} for tap {tap}"
    :handed_over(tap, beer, from, to) =>
      "{who} handed the pitch of {beer} for tap {tap} from {from} to {to}"
    :decided(tap, beer, :won, _) => "{who} got {beer} on tap {tap}"
    :decided(tap, beer, :declined, _) => "{who} got a no to {beer} for tap {tap}"
    :decided(tap, beer, :withdrawn, _) => "{who} withdrew {beer} for tap {tap}"
    :visited if entry.news.is_empty() and entry.taken_back is none =>
      "{who} visited, and noted no changes"
    :visited => "{who} visited"
  }
}

view EntryIcon(what: EntryKind) {
  match what {
    :tap_added(_, _) => <Icon name={icons.plus}/>
    :pitched(_, _) => <Icon name={icons.megaphone}/>
    :handed_over(_, _, _, _) => <Icon name={icons.arrow_right_left}/>
    :decided(_, _, :won, _) => <Icon name={icons.handshake}/>
    :decided(_, _, _, _) => <Icon name={icons.x}/>
    :visited => <Icon name={icons.clipboard_check}/>
  }
}

view NewsLine(news: TapNews, today: Date) {
  (before, after) = (news.before else "empty", news.after else "empty")

  <p class="news">
    <span>
      if news.before == news.after {
        "Tap {news.tap}: still {after} "
      } else {
        "Tap {news.tap}: {before} → {after} "
      }
    </span>
    for kind in news.events { <EventBadge kind={kind}/> }
  </p>
  if news.move is some(move) { <p class="why">{move_text(move, after)}</p> }
  if news.exposure is some(exposure) { <p class="why">{exposure_text(exposure, today)}</p> }
}

fn move_text(move: Move, beer: Str) -> Text {
  match move {
    :moved_from(tap) => "{beer} moved from tap {tap}."
    :ended_at(tap, some(came_off)) => "What finally came off was {came_off}, from tap {tap}."
    :ended_at(tap, none) => "Nothing came off, since tap {tap} was empty."
  }
}

fn exposure_text(it: Exposure, today: Date) -> Text {
  upshot: Text = match (it.kind, it.ours) {
    (:moved, _) => "only moved our {it.won_beer}"
    (_, some(ours)) => "was a swap that pushed out {ours}"
    (_, none) => "only filled an empty tap"
  }

  "{it.won_beer} replaced {it.rival_beer} on tap {it.won_tap} on {short_date(it.won_on, today)}, but "
    + "{it.rival_beer} was found on tap {it.found_tap} on {short_date(it.found_on, today)}. "
    + "So that win {upshot}, and nothing was lost."
}
