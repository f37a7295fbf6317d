import test_tabs { css }
import server/scenarios { TestClient, anonymous, kill, start }
import ./helpers { brewery, brewery_with, busy_spring }
import ./main { play }
import ./people { rep }
import ./pitches { pitch }

with scenarios

pub fn add_pub(client: TestClient, name: Name, town: Name = "Otley") -> Text {
  client.send(Server.pubs.add(PubDetails { name, town }))
}

pub fn edit_pub(client: TestClient, id: Str, make_edit: fn(edit PubDetails)) {
  was = client.send(Server.pubs.details(id))
  var typed = copy was
  make_edit(edit typed)
  _ = client.send(Server.pubs.update(id, Edit.of(was, typed)))
}

test "a rep adds a pub and corrects it, and another finds it in the list" with test_tabs {
  play(() => {
    (tab, bo) = (rep("Ann").open_tab("/pubs"), rep("Bo"))
    expect tab.is_visible("No pubs yet. Add the first one on your round.")
    tab.click("Add a pub")
    tab.type("Name", "The Fleece ")
    tab.type("Town or district", "Otley")
    tab.click("Add pub")
    tab.click("Edit")
    tab.type("Who to ask for", "Maureen")
    tab.click("Save")
    expect tab.is_visible("Otley · Maureen")

    _ = add_pub(bo, "Black Bull")
    expect bo.open_tab("/pubs").texts(css("tbody a")) == ["Black Bull", "The Fleece"]
  })
}

test "a pub is listed once in its town, however it's typed" {
  play(() => {
    ann = rep("Ann")
    (_, other) = (add_pub(ann, "The Fleece"), add_pub(ann, "The Fleece", "Ilkley"))
    expect add_pub(ann, " the  FLEECE", "otley ") fails e
      and e.message == "The Fleece in Otley is already in the book."

    was = ann.send(Server.pubs.details(other))
    moving = Server.pubs.update(other, Edit.of(was, PubDetails { ..was, town: "Otley" }))
    expect ann.send(moving) fails e and e.kind is :invalid
  })
}

test "capitals, spaces, apostrophes, full stops and hyphens don't make a new pub, but a digit does" {
  play(() => {
    ann = rep("Ann")
    _ = add_pub(ann, "St. Anne's", "Burley-in-Wharfedale")
    for name in [Name("St Anne's"), "ST. ANNES", "St.Anne’s", "St-Anne's"] {
      expect add_pub(ann, name, "Burley in Wharfedale") fails e and e.kind is :invalid
    }

    _ = add_pub(ann, "St. Anne's 2", "Burley-in-Wharfedale")
  })
}

test "an edit from a screen that's out of date doesn't undo another rep's" {
  play(() => {
    (ann, bo) = (rep("Ann"), rep("Bo"))
    id = add_pub(ann, "The Fleece")
    was = ann.send(Server.pubs.details(id))
    _ = bo.send(Server.pubs.update(id, Edit.of(was, PubDetails { ..was, contact: "Maureen" })))
    late = Server.pubs.update(id, Edit.of(was, PubDetails { ..was, notes: "Shut on Mondays" }))
    expect ann.send(late) fails _
    expect ann.send(Server.pubs.details(id)).contact == "Maureen"
  })
}

test "a pub is added once, even if it's sent again after the server is killed" {
  play(() => {
    ann = rep("Ann")
    same_call = ann.with_header("idempotency-key", "k1")
    id = add_pub(same_call, "The Fleece")
    kill()
    start([])
    expect add_pub(same_call, "The Fleece") == id
    expect ann.send(Server.pubs.list()).size == 1
    expect anonymous().send(Server.pubs.list()) fails e and e.kind is :signed_out
  })
}

test "the list shows each pub's bar, its open pitches and its last visit" with test_tabs {
  play(() => {
    b = busy_spring()
    pitch(b.ann, b.fleece, 3, "Curlew")
    _ = add_pub(b.ann, "Woolpack")
    tab = b.ann.open_tab("/pubs")
    expect tab.texts(css("tbody td")).chunks(7).map(cells => cells.join("|")) == [
      "Black Bull|Ilkley||3|3|0|May 10, 2027",
      "The Fleece|Otley||4|0|1|Mar 31, 2027",
      "Woolpack|Otley||0|0|0|Not yet",
    ]
    drawn = [1, 2, 3, 4, 5, 6].map(
      n => tab.attribute(css("tr:first-child .mini-bar :nth-child({n})"), "data-pouring") else ""
    )
    expect drawn == ["ours", "rivals", "rivals", "rivals", "ours", "ours"]
  })
}

test "a phone's curly quotes don't make a second copy of a pub" {
  play(() => {
    (ann, bo) = (rep("Ann"), rep("Bo"))
    _ = add_pub(ann, "Hop 'n' Grape")
    expect add_pub(bo, "Hop ‘n’ Grape") fails e
      and e.message == "Hop 'n' Grape in Otley is already in the book."
  })
}

test "a rep renames a pub only while no colleague is pitching there" with test_tabs {
  play(() => {
    b = brewery()
    tab = b.bo.open_tab("/pubs/{b.fleece}")
    tab.click("Edit")
    pitch(b.ann, b.fleece, 1, "Curlew")
    tab.type("Name", "The Old Fleece")
    tab.click("Save")
    expect b.ann.send(Server.pubs.details(b.fleece)).name == "The Fleece"
    refusal = "pitching here, so you can't change this pub's name or town. Ask a manager."
    expect tab.is_visible("Ann is {refusal}")
    expect edit_pub(b.bo, b.fleece, it => it.town = "Ilkley") fails e
      and e.message == "Ann is {refusal}"

    edit_pub(b.bo, b.fleece, it => it.contact = "Maureen")
    edit_pub(b.ann, b.fleece, it => it.name = "The Golden Fleece")
    pitch(b.bo, b.fleece, 3, "Drover")
    expect edit_pub(b.ann, b.fleece, it => it.name = "The Ram") fails e
      and e.message == "Bo is {refusal}"

    pitch(b.ann, b.fleece, 4, "Drover")
    expect edit_pub(rep("Cy"), b.fleece, it => it.name = "The Ram") fails e
      and e.message == "Ann and Bo are {refusal}"
    edit_pub(b.manager, b.fleece, it => it.name = "The Tup")
    expect b.ann.send(Server.pubs.details(b.fleece))
      == PubDetails { name: "The Tup", town: "Otley", contact: "Maureen" }
  })
}

test "a refusal to rename a pub names each colleague who is pitching there" {
  play(() => {
    (b, cy) = (brewery_with(["Crown", "Acorn"]), rep("Cy"))
    pitch(b.ann, b.fleece, 1, "Curlew")
    pitch(b.bo, b.fleece, 2, "Curlew")
    why = "pitching here, so you can't change this pub's name or town. Ask a manager."
    expect edit_pub(cy, b.fleece, it => it.name = "The Ram") fails e
      and e.message == "Ann and Bo are {why}"
    expect edit_pub(b.ann, b.fleece, it => it.name = "The Ram") fails e
      and e.message == "Bo is {why}"
  })
}
