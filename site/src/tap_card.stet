// One tap, drawn as a hand pump with its clip.
import icons { Icon }
import time { Date }
import ../../src/pitches { ShownPitch }
import ../../src/taps { ShownTap, WinProgress }
import ./pitch_forms { HandOverDialog, PitchDialog, ResultButton }
import ./tap_form { EditTapDialog }
import ./words { short_date }

pub view TapCard(tap: ShownTap, today: Date) {
  var is_pitching = false
  var is_editing = false
  var handing: ShownPitch? = none

  <li
    class="tap"
    data-holder={
      if tap.beer is none { "nobody" } else if tap.beer?.rival is none { "us" } else { "rival" }
    }
  >
    <span class="handle" aria-hidden="true"></span>
    <div class="clip">
      <strong>{tap.beer?.name else "Empty"}</strong>
      if tap.beer is some(beer) { <small>{beer.rival else "Ours"}</small> }
    </div>
    <div class="facts">
      <h3>
        "Tap {tap.number}"
        if not tap.place.is_blank() { <small>" {tap.place}"</small> }
      </h3>
      <button
        class="ghost icon small edit"
        aria-label="Edit tap {tap.number}"
        on.click={@is_editing = true}
      >
        <Icon name={icons.pencil}/>
      </button>
      <Progress progress={tap.progress} today={today}/>
      <div class="pitching">
        if tap.pitch is some(pitch) {
          <p class="open-pitch">"{pitch.rep} is pitching " <b>{pitch.beer}</b></p>
          <ResultButton key={pitch.id} pitch={pitch} label="Record result for tap {tap.number}"/>
          if pitch.may_hand_over {
            <button
              class="small ghost"
              aria-label="Hand over the pitch for tap {tap.number}"
              on.click={@handing = pitch}
            >
              "Hand over"
            </button>
          }
        } else {
          label = if tap.stakes is :swap { "Pitch a swap" } else { "Pitch" }
          <button
            class="small"
            class.ghost={tap.stakes is :swap}
            aria-label="{label} for tap {tap.number}"
            on.click={@is_pitching = true}
          >
            {label}
          </button>
        }
      </div>
    </div>
    if @is_editing {
      <EditTapDialog tap={tap} on.close={@is_editing = false}/>
    }
    if @is_pitching { <PitchDialog tap={tap} on.close={@is_pitching = false}/> }
    if @handing is some(pitch) {
      <HandOverDialog pitch={pitch} on.close={@handing = none}/>
    }
  </li>
}

pub view Progress(progress: WinProgress, today: Date) {
  match progress {
    :no_win => {}
    :waiting(due) if due <= today => <span class="badge warning">"Check due"</span>
    :waiting(due) => <span class="badge hue-1">"Check from {short_date(due, today)}"</span>
    :counted(day) => <span class="badge success">"Counted {short_date(day, today)}"</span>
  }
}
