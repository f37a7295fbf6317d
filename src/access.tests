import calls { ExportCall }
import extra/data_table { Query }
import server/access_test { Customer }
import server/scenarios { anonymous, TestClient }
import server/two_worlds
import ./account { signed_in }
import ./beers { add_our_beer, set_brewer }
import ./corrections { newest_entry, take_back }
import ./handovers { handing }
import ./helpers { brewery, march }
import ./main { play }
import ./people { invited, rep }
import ./pipeline
import ./pitches { end_pitch, pitching, win }
import ./pubs { add_pub }
import ./rows { Outcome }
import ./taps { add_tap, tap_at }
import ./visits { Finding, MissedPitch, visit, visiting }

// This fails if a user can see or change what's another's, or use what's only for managers. It
// finds each export by itself. Reps share one book, so that's what is listed as shared.
test "each route keeps users apart" with scenarios {
  set_time_limit(5m)
  access_test.run(play, set_up_users, [
    :shared("/_calls/reset/*"),
    :shared("/_calls/beers/*"),
    :shared("/_calls/checks/*"),
    :shared("/_calls/diary/*"),
    :shared("/_calls/pipeline/*"),
    :shared("/_calls/pitches/open"),
    :shared("/_calls/policy/*"),
    :shared("/_calls/pubs/*"),
    :shared("/_calls/scoreboard/*"),
    :shared("/_calls/taps/*"),
    :shared("/_calls/visits/*"),
  ])
}

// The test above lets a `:shared` route send anything. This one plays a scene twice, changing only
// a secret, and fails if any route then sends an outsider something different.
test "only a manager can tell what a rep's email address is" with scenarios {
  set_time_limit(5m)
  two_worlds.run(play, worlds => {
    (manager, (bo, _)) = (signed_in("manager"), invited("bo"))
    _ = worlds.secretly_either(
      owner: manager,
      outsiders: [bo, anonymous()],
      () => manager.post_call(Server.people.invite("Ann", "ann@example.com", :rep)),
      () => manager.post_call(Server.people.invite("Ann", "amy@example.com", :rep)),
    )

    // The test can't make up these calls, whose ids have to agree.
    (venue, _) = (add_pub(bo, "The Fleece"), add_our_beer(manager, "Curlew"))
    _ = add_tap(bo, venue, 1, "")
    win(bo, venue, 1, "Curlew")
    take_back(bo, newest_entry(bo, venue))
    _ = bo.post_call(handing(manager, venue, 1, "manager"))
    _ = bo.post_call(finding_too_early(bo, venue))
  })
}

// A closed pitch is in another list, which can be searched and sorted.
test "another rep can't tell a pitch's terms, while it's open or afterward, even if it's theirs now"
    with scenarios {
  set_time_limit(5m)
  (outcome, is_handed_over) = (each(none, some(Outcome.won)), each(false, true))
  two_worlds.run(play, worlds => {
    b = brewery()
    _ = worlds.secretly_either(
      owner: b.ann,
      outsiders: [copy b.bo, anonymous()],
      () => b.ann.post_call(pitching(b.ann, b.fleece, 1, "Curlew", "Eighty a cask")),
      () => b.ann.post_call(pitching(b.ann, b.fleece, 1, "Curlew", "The first three are free")),
    )

    id = tap_at(b.bo, b.fleece, 1).pitch?.id else panic("Ann has pitched")
    (to_bo, its_rep) =
      (handing(b.manager, b.fleece, 1, "Bo"), if is_handed_over { b.bo } else { b.ann })
    if is_handed_over { b.manager.send(to_bo) }
    if outcome is some(ending) { end_pitch(its_rep, b.fleece, 1, ending) }
    record_id = newest_entry(b.ann, b.fleece).id
    for outsider in [copy b.bo, anonymous()] {
      _ = outsider.post_call(to_bo)
      _ = outsider.post_call(finding_too_early(b.bo, b.fleece))
      _ = outsider.post_call(Server.corrections.take_back_result(id, record_id))
      _ = outsider.post_call(Server.pipeline.closed(false, Query { search: "eighty" }))
    }
  })
}

// Asks which pitch a visit would miss, if it found Curlew on tap 1 before the scene began.
fn finding_too_early(client: TestClient, pub_id: Str) -> ExportCall<List<MissedPitch>> {
  finding = Finding { tap_id: tap_at(client, pub_id, 1).id, found: :changed, beer: "Curlew" }
  Server.visits.missed_pitches(march(0), [finding])
}

// This is called for each of two users, on one server. If the test can't make an export work, it
// prints a line to add here, and a release waits for that.
fn set_up_users(name: Str) -> Customer {
  (user, signed_out, manager) = (rep(name), rep("old-{name}"), signed_in("manager"))
  expect signed_out.post("/_calls/sign_out", "").status() == 204
  (leaver, leaver_id) = invited("left-{name}", :manager)
  fill_round(user, manager, name)
  Customer {
    people: [user],
    staff: [copy manager],  // They may see every user's data.
    staff_only: [
      "/_calls/people/*", "/_calls/beers/update", "/_calls/policy/update",
      "/_calls/policy/time_zones", "/_calls/handovers/*",
    ],
    refused: [
      (
        signed_out,
        "/_calls/* except /_calls/account/sign_in /_calls/reset/* /_calls/session /_calls/sign_out",
      ),
    ],
    leavers: [(leaver, manager.new_call(Server.people.set_disabled(leaver_id, true)))],
  }
}

// Gives a rep one of each kind of row.
fn fill_round(user: TestClient, manager: TestClient, name: Str) {
  (venue, _) = (add_pub(user, "The {name}"), add_our_beer(manager, "{name} ale"))
  set_brewer(manager, add_our_beer(manager, "{name} stout"), :rival("{name} brewery"))
  for number in 1..=3 { _ = add_tap(user, venue, number, "") }
  visit(user, venue)
  user.send(Server.corrections.take_back_visit(newest_entry(user, venue).id))
  visit(user, add_pub(user, "The other {name}"))
  _ = user.send(visiting(user, venue, others: :unchecked, given_up: ["one pitch", "another"]))
  visit(user, venue, [(2, "{name} stout"), (3, "")])
  win(user, venue, 1, "{name} ale")
  pitches.pitch(user, venue, 2, "{name} ale", "terms from {name}")
}
