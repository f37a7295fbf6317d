// Which names the book takes, for pubs, beers and people alike.
import test_tabs { css }
import server/scenarios
import ./account { change_name }
import ./beers { TypedBeer, add_rival_beer, beer_id, rename_beer, set_brewer }
import ./corrections { newest_entry, take_back }
import ./helpers { Brewery, board, brewery, by_rep }
import ./main { play }
import ./older_books { older_brewery }
import ./people
import ./pitches { pitch, win }
import ./pubs { add_pub, edit_pub }
import ./rows { Name, ShortText, UserName }
import ./taps { add_tap, tap_at }
import ./visits { visit }

with scenarios

test "an invisible character doesn't make a name new" {
  unseen = each("\u{2800}", "\u{FFFC}", "\u{FFF9}", "\u{1F}")
  play(() => {
    b = brewery()
    expect add_pub(b.ann, Name("The Fleece{unseen}")) fails e
      and e.message == "The Fleece in Otley is already in the book."
    expect add_pub(b.ann, "The Fleece", Name("Otley{unseen}")) fails e and e.kind is :invalid
    expect add_rival_beer(b.ann, Name("Curlew{unseen}"), "Northgate") fails e
      and e.message.starts_with("Curlew is already in the book.")
    expect change_name(b.bo, UserName("Ann{unseen}")) fails e
      and e.message == "Someone else on the team goes by that name."

    _ = add_tap(b.ann, b.fleece, 5, ShortText("Curlew{unseen}"))
    visit(b.ann, b.fleece, [(1, ShortText("Curlew{unseen}"))])
    for number in [1, 5] {
      expect tap_at(b.ann, b.fleece, number).beer is some(it)
        and it.name == "Curlew"
        and it.rival is none
    }
  })
}

test "an invisible character doesn't give a rival's brewery a second line on the scoreboard" {
  play(() => {
    b = brewery()
    _ = add_rival_beer(b.ann, "Sceptre", "Northgate\u{2800}")
    _ = add_tap(b.ann, b.fleece, 5, "Sceptre")
    for number in [1, 5] { win(b.ann, b.fleece, number, "Curlew") }
    expect board(b).by_rival.map(line => line.waiting) == [2]
  })
}

const nothing_to_it = "Enter a name with a letter or a number in it."

test "a new name has to have something in it that comparing doesn't ignore" with test_tabs {
  play(() => {
    b = brewery()
    expect add_rival_beer(b.ann, "-", "Northgate") fails e and e.message == nothing_to_it
    expect add_pub(b.ann, "...") fails e and e.message == nothing_to_it
    expect change_name(b.bo, "\u{2800}") fails e and e.message == nothing_to_it
    _ = (add_rival_beer(b.ann, "1664", "Oak"), add_rival_beer(b.ann, "A-1", "Oak"))

    tab = b.ann.open_tab("/pubs/{b.fleece}")
    tab.click("Add a tap")
    tab.type("Beer", "-")
    tab.type("New to the book. Which rival brews it?", "Northgate")
    tab.click("Add tap")
    expect tab.is_visible(nothing_to_it) and tab.count(css(".tap")) == 4
  })
}

// Every way of giving something a name.
type Naming =
  | new_pub
  | renamed_pub
  | new_beer
  | renamed_beer
  | beer_on_new_tap
  | beer_on_visit
  | own_name
  | invitation

fn Naming.give(self, b: Brewery, name: Name) {
  typed = TypedBeer { beer: ShortText(name), brewery: "Oak" }
  match self {
    :new_pub => _ = add_pub(b.ann, name)
    :renamed_pub => edit_pub(b.ann, b.fleece, it => it.name = name)
    :new_beer => _ = add_rival_beer(b.ann, name, "Oak")
    :renamed_beer => rename_beer(b.manager, "Crown", name)
    :beer_on_new_tap => _ = b.ann.send(Server.taps.add(b.fleece, 5, typed))
    :beer_on_visit => visit(b.ann, b.fleece, [(1, typed.beer)], others: :unchecked, brewery: "Oak")
    :own_name => change_name(b.bo, UserName(name))
    :invitation => b.manager.send(Server.people.invite(UserName(name), "cy@example.com", :rep))
  }
}

test "no way of giving a name takes one that comparing ignores, even in a book that has one" {
  (naming, is_older) = (each(Naming.all), each(false, true))
  play(() => {
    b = if is_older { older_brewery(:with_odd_names) } else { brewery() }
    for name in [Name("--"), "…", " ' ", "\u{2800}", "\u{1F}\u{FFFC}", "\u{AD}.–"] {
      expect naming.give(b, name) fails e and e.kind is :invalid and e.message == nothing_to_it
    }

    naming.give(b, "-1-")
  })
}

test "nobody can be called “No pitch”, as if a colleague were" {
  (naming, name) = (each(Naming.own_name, Naming.invitation), each(Name("No pitch"), "no-pitch"))
  play(() => {
    b = brewery()
    expect naming.give(b, name) fails e
      and e.message == "Someone else on the team goes by that name."
    naming.give(b, "No pitcher")
  })
}

// ## A book that has such names already

test "an older book opens with the same figures and diary" with test_tabs {
  play(() => {
    b = older_brewery(:with_odd_names)
    expect by_rep(b)
      == ["No pitch: net 1, counted 1, pitches 1", "Ann: counted 1, lost 1, pitches 1"]
    expect board(b).by_rival.map(it => "{it.name} {it.net}") == ["Oak 1", "Northgate 0"]
    tab = b.ann.open_tab("/pubs/{b.fleece}")
    expect tab.texts(css(".diary .struck")) == ["Mar 29 Ann visited Taken back by Ann"]
    expect tab.texts(css(".diary li"))[..5] == [
      "Mar 29 Ann visited Tap 1: Curlew → Crown Lost −1 Take back",
      "Mar 29 Ann visited Taken back by Ann",
      "Mar 29 Ann visited Tap 1: still Curlew Counted +1 Tap 2: still Drover Counted +1",
      "Mar 1 No pitch got Drover on tap 2 Tap 2: Acorn → Drover Won from a rival",
      "Mar 1 No pitch pitched Drover for tap 2",
    ]
  })
}

test "an older book's names all stay, and can be edited and used" {
  play(() => {
    b = older_brewery(:with_odd_names)
    listed = b.ann.send(Server.pubs.list())
    expect listed.map(it => it.name) == ["The Fleece", "The Fleece\u{2800}", "..."]
    for venue in listed {
      edit_pub(b.ann, venue.id, it => it.notes = "Shut on Mondays")
      expect b.bo.send(Server.pubs.details(venue.id)).notes == "Shut on Mondays"
    }

    for name in ["-", "Curlew\u{2800}"] {
      set_brewer(b.manager, beer_id(b.ann, name), :rival("Summit"))
    }

    change_name(b.bo, "No pitch")
    pitch(b.bo, b.fleece, 1, "Drover")
    expect tap_at(b.ann, b.fleece, 1).pitch?.rep == "No pitch"
    visit(b.ann, b.fleece, [(1, "-"), (2, "Curlew")])
    expect tap_at(b.ann, b.fleece, 1).beer?.name == "-"
    expect tap_at(b.ann, b.fleece, 2).beer?.name == "Curlew"
  })
}

test "an older book's visits have a week to be taken back, and then keep what they found" {
  play(() => {
    var b = older_brewery(:with_odd_names)
    b.pass_days(7)
    expect take_back(b.ann, newest_entry(b.ann, b.fleece)) fails e and e.kind is :forbidden
    take_back(b.manager, newest_entry(b.ann, b.fleece))
    expect newest_entry(b.ann, b.fleece).news.map(it => it.after else "") == ["Crown"]
  })
}

test "a blank Beer field says nothing, though a beer is named with a dash" with test_tabs {
  play(() => {
    b = older_brewery(:with_odd_names)
    tab = b.ann.open_tab("/pubs/{b.fleece}")
    label = each("Beer", "What's on tap 1 now?")
    if label == "Beer" {
      tab.click("Add a tap")
    } else {
      tab.click("Log a visit")
      tab.click("Tap 1: New beer")
    }

    expect tab.texts(css(".whose")) == []
    tab.type(label, "-")
    expect tab.texts(css(".whose")) == ["A rival's, from Northgate."]
    for blank in ["", " ", "\u{2800}"] {
      tab.type(label, blank)
      expect tab.texts(css(".whose")) == []
    }
  })
}
