// Handing an open pitch to a colleague, who finishes it.
import calls { Seen }
import server/backend { Staff, Tx }
import ./access
import ./account
import ./rows { Handover, Pitch }
import ./state { State }

// What a handover depends on. The page sends this back, in case its screen is out of date. The
// count shows that a pitch has changed hands even if it has come back to the same rep.
pub data Holding { key id: Text, rep_id: Text, times_handed: Int }

pub fn holding(db: State, id: Str, pitch: Pitch) -> Holding {
  Holding { id, rep_id: pitch.rep_id, times_handed: db.handovers.count_under(id) }
}

// The id of the rep who made a pitch, whoever has it now.
pub fn maker_id(db: State, id: Str, pitch: Pitch) -> Text {
  db.handovers.all().under(id).limit(1).values().first()?.from_id else pitch.rep_id
}

export mutation hand_over(
  staff: Staff,
  edit db: State,
  edit tx: Tx,
  seen: Seen<Holding>,
  to_id: Text,
) {
  id = seen.value.id
  pitch = access.pitch_to_hand_over(db, staff, id)
  if pitch.ending is not none { fail calls.invalid("This pitch already has a result.") }
  rep = account.name_of(db, pitch.rep_id)
  seen.check_unchanged(
    holding(db, id, pitch),
    "This pitch has just changed hands, and {rep} has it now. Look again.",
  )
  if to_id == pitch.rep_id {
    fail calls.invalid("{rep} already has this pitch.", field: "to_id")
  }

  member =
    tx.members.get(to_id) else fail calls.invalid("Choose someone on the team.", field: "to_id")
  name = account.name_of(db, to_id)
  if member.disabled {
    fail calls.invalid("{name} has been disabled.", field: "to_id")
  }

  if member.invited {
    fail calls.invalid("{name} hasn't joined yet.", field: "to_id")
  }

  // The proof of this rule starts from any rows at all, even ones that break it.
  if db.pitches.count_by(it => it.open, pitch.tap_id) > 1 {
    panic("a tap never has two open pitches")
  }

  db.handovers.insert((id, tx.new_id()), Handover {
    from_id: pitch.rep_id,
    to_id,
    day: db.settings.today(tx.now),
    recorded_by: tx.user_id,
  })

  db.pitches.put(id, Pitch { ..pitch, rep_id: to_id })
}
