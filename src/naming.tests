// Which names the book takes, for pubs, beers and people alike.
import calls { Edit }
import server/scenarios { TestClient }
import ./account
import ./beers { TypedBeer, add_rival_beer }
import ./helpers { brewery }
import ./main { play }
import ./pubs { add_pub }
import ./rows { Name, ShortText, UserName }
import ./taps { add_tap, tap_at }
import ./visits { visit }

with scenarios

fn rename(client: TestClient, name: UserName) {
  _ = client.send(Server.account.rename(Edit.of(client.send(Server.account.me()).name, name)))
}

test "an invisible character doesn't make a name new" {
  unseen = each("\u{2800}", "\u{FFFC}", "\u{FFF9}", "\u{1F}")
  play(() => {
    b = brewery()
    expect add_pub(b.ann, Name("The Fleece{unseen}")) fails e
      and e.message == "The Fleece in Otley is already in the book."
    expect add_pub(b.ann, "The Fleece", Name("Otley{unseen}")) fails e and e.kind is :invalid
    expect add_rival_beer(b.ann, Name("Curlew{unseen}"), "Northgate") fails e
      and e.message.starts_with("Curlew is already in the book.")
    expect rename(b.bo, UserName("Ann{unseen}")) fails e
      and e.message == "Someone else on the team goes by that name."

    _ = add_tap(b.ann, b.fleece, 5, ShortText("Curlew{unseen}"))
    visit(b.ann, b.fleece, [(1, ShortText("Curlew{unseen}"))])
    for number in [1, 5] {
      expect tap_at(b.ann, b.fleece, number).beer is some(it)
        and it.name == "Curlew"
        and it.rival is none
    }
  })
}
