// The example in README.md, step by step.
import test_tabs { css }
import server/scenarios { wait }
import ./account { signed_in }
import ./main { play }

test "the README's example goes from an empty book to a win that counts" with scenarios, test_tabs {
  play(() => {
    tab = signed_in("manager").open_tab("/")
    tab.click("Beers")
    for name in ["Curlew", "Drover"] {
      tab.click("Add a beer")
      tab.type("Name", name)
      tab.type("Whose is it?", "Ours")
      tab.click("Add beer")
    }

    tab.click("Pubs")
    tab.click("Add a pub")
    tab.type("Name", "The Fleece")
    tab.type("Town or district", "Otley")
    tab.click("Add pub")

    tab.click("Add a tap")
    tab.type("Beer", "Crown")
    tab.type("New to the book. Which rival brews it?", "Northgate")
    tab.click("Add tap")
    wait(1s)
    tab.type("Beer", "Drover")
    tab.click(css("[role=option]"))
    tab.click("Add tap")
    tab.click("Done")

    for (number, button) in [(1, "Pitch"), (2, "Pitch a swap")] {
      tab.click("{button} for tap {number}")
      tab.type("Our beer", "Curlew")
      tab.click("Open pitch")
      tab.click("Record result for tap {number}")
      tab.click("Won: Curlew is on the tap")
      tab.click("Save result")
    }

    tab.click("Scoreboard")
    expect tab.texts(css("thead th")).join(", ")
      == "Rep, Net, Counted, Lost, Waiting, Swaps, Pitches won"
    expect tab.texts(css("tbody td")).join(" ") == "Sales manager 0 0 0 1 1 2"
    tab.close()

    wait(24h * 28)
    later = signed_in("manager").open_tab("/checks")
    later.click("Check The Fleece, tap 1")
    later.click("Tap 1: No change")
    later.click("Save visit")
    later.click("Scoreboard")
    expect later.texts(css("tbody td")).join(" ") == "Sales manager +1 1 0 0 1 2"
  })
}
