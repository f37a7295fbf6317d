import test_tabs { css }
import server/scenarios { TestClient }
import ./account { signed_in }
import ./helpers { brewery, busy_spring }
import ./main { play }
import ./people { rep }
import ./taps { tap_at }

with scenarios

pub fn add_our_beer(manager: TestClient, name: Name) -> Text {
  manager.send(Server.beers.add(BeerDetails { name, brewer: :us }))
}

pub fn add_rival_beer(client: TestClient, name: Name, brewery: Name) -> Text {
  client.send(Server.beers.add(BeerDetails { name, brewer: :rival(brewery) }))
}

pub fn beer_id(client: TestClient, name: Str) -> Text {
  listed = client.send(Server.beers.list())
  copy (listed.first_where(beer => beer.name == name) else panic("not listed")).id
}

pub fn set_brewer(client: TestClient, id: Str, brewer: Brewer) {
  was = client.send(Server.beers.details(id))
  _ = client.send(Server.beers.update(id, Edit.of(was, BeerDetails { ..was, brewer })))
}

pub fn rename_beer(client: TestClient, old_name: Str, name: Name) {
  id = beer_id(client, old_name)
  was = client.send(Server.beers.details(id))
  _ = client.send(Server.beers.update(id, Edit.of(was, BeerDetails { ..was, name })))
}

test "a rep adds a rival's beer, and a manager corrects whose it is" with test_tabs {
  play(() => {
    tab = rep("Ann").open_tab("/beers")
    tab.click("Add a beer")
    tab.type("Name", "Curlew")
    tab.type("Whose is it?", "rival")
    tab.type("Brewery", "Northgate")
    tab.click("Add beer")
    expect tab.texts(css("#rival-beers tbody td"))[..2] == ["Curlew", "Northgate"]
    expect not tab.is_visible("Edit Curlew")

    office = signed_in("manager").open_tab("/beers")
    office.click("Edit Curlew")
    office.type("Whose is it?", "us")
    office.click("Save")
    expect office.texts(css("#our-beers tbody td"))[0] == "Curlew"
    expect not office.has_text(css("#rival-beers"), "Curlew")
  })
}

test "only a manager says which beers are ours, or edits one" {
  play(() => {
    (ann, manager) = (rep("Ann"), signed_in("manager"))
    expect add_our_beer(ann, "Curlew") fails e
      and e.message == "Only a sales manager can add one of our own beers."
    (ours, theirs) = (add_our_beer(manager, "Curlew"), add_rival_beer(ann, "Crown", "Northgate"))
    expect set_brewer(ann, ours, :rival("Northgate")) fails e and e.kind is :forbidden
    expect set_brewer(ann, theirs, :us) fails e and e.kind is :forbidden
  })
}

test "one of our beers can't be listed again as a rival's" {
  play(() => {
    _ = add_our_beer(signed_in("manager"), "Drover's Best")
    expect add_rival_beer(rep("Ann"), "drovers best", "Northgate") fails e
      and e.message
        == "Drover's Best is already in the book. If this is another, add its brewery to the name."
  })
}

test "each beer is listed with the taps that are pouring it today" with test_tabs {
  play(() => {
    tab = busy_spring().ann.open_tab("/beers")
    expect tab.texts(css("#our-beers tbody td")) == ["Curlew", "4", "", "Drover", "3", ""]
    expect tab.texts(css("#rival-beers tbody td"))
      == ["Acorn", "Oak", "3", "", "Crown", "Northgate", "0", ""]
  })
}

test "one of ours that's typed with curly quotes isn't taken for a rival's" {
  play(() => {
    b = brewery()
    _ = add_our_beer(b.manager, "Rock 'n' Rye")
    _ = b.ann.send(Server.taps.add(b.fleece, 5, TypedBeer {
      beer: "Rock ‘n’ Rye",
      brewery: "Ours",
    }))

    expect tap_at(b.ann, b.fleece, 5).beer?.name == "Rock 'n' Rye"
  })
}
