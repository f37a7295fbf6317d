// One tap, drawn as a hand pump with its clip.
import ../../src/taps { ShownTap }

pub view TapCard(tap: ShownTap) {
  <li
    class="tap"
    data-holder={
      if tap.beer is none { "nobody" } else if tap.beer?.rival is none { "us" } else { "rival" }
    }
  >
    <span class="handle" aria-hidden="true"></span>
    <div class="clip">
      <strong>{tap.beer?.name else "Empty"}</strong>
      if tap.beer is some(beer) { <small>{beer.rival else "Ours"}</small> }
    </div>
    <div class="facts">
      <h3>
        "Tap {tap.number}"
        if not tap.place.is_blank() { <small>" {tap.place}"</small> }
      </h3>
    </div>
  </li>
}
