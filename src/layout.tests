// The frame that goes around every screen, which is site/src/layout.stet.
import test_tabs { BrowserTab, css }
import server/scenarios
import ./account { change_name }
import ./corrections { newest_entry, take_back }
import ./helpers { brewery }
import ./main { play }
import ./pitches { pitch, win }
import ./rows { UserName }
import ./visits { visit }

with scenarios

fn is_in_sidebar(tab: BrowserTab, target: Str) -> Bool {
  (bar, box) = (tab.bounding_box(css(".shell > header")), tab.bounding_box(target))
  bar.x <= box.x
    and box.x + box.width <= bar.x + bar.width
    and bar.y <= box.y
    and box.y + box.height <= bar.y + bar.height
}

test "a long name stays inside the sidebar" with test_tabs {
  play(() => {
    b = brewery()
    change_name(b.bo, "Bartholomew_Featherstonehaugh_Cholmondeley")
    tab = b.bo.open_tab("/")
    expect tab.texts(css(".my-name")) == ["Bartholomew_Featherstonehaugh_Cholmondeley"]
    expect is_in_sidebar(tab, css(".my-name"))
  })
}

test "the longest name fits the sidebar at any width, and makes no screen scroll sideways"
    with test_tabs {
  set_time_limit(2m)
  name = UserName(each("W".repeat(100), "Wm ".repeat(33)))
  play(() => {
    b = brewery()
    change_name(b.manager, name)
    win(b.manager, b.fleece, 1, "Curlew")
    pitch(b.manager, b.fleece, 3, "Curlew")
    visit(b.manager, b.fleece)
    take_back(b.manager, newest_entry(b.ann, b.fleece))
    tab = b.manager.open_tab("/")
    var spills = List<Text>()
    for address in [
      Text("/"),
      "/pitches",
      "/checks",
      "/people",
      "/pubs/{b.fleece}",
      "/pubs/{b.fleece}/visit",
    ] {
      tab.visit(address)
      for width in [1280, 800, 390] {
        tab.resize(width, 800)
        is_inside = is_in_sidebar(tab, "Your menu") and not tab.overflows_horizontally("Your menu")
        if not is_inside or tab.overflows_horizontally(css("html")) {
          spills.push("{address} at {width}")
        }
      }
    }

    expect spills == []
  })
}
