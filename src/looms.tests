import test_tabs { css }
import server/scenarios { TestClient }
import ./account { signed_in }
import ./main { play }
import ./people { invited }

with scenarios, test_tabs

pub fn add_loom(desk: TestClient, name: LoomName, width: Width, pace: StartingPace) -> Text {
  desk.send(Server.looms.add(LoomDetails { name, width, starting_pace: pace }))
}

test "the desk adds a loom, and is told what's wrong with one" {
  play(() => {
    (desk, _) = invited("dara", :desk)
    _ = add_loom(desk, "Walnut", 300, 8_000)
    tab = desk.open_tab("/workshop")
    tab.click("Add a loom")
    tab.type("Name", " walnut")
    tab.type("Width in cm", "0")
    tab.type("Starting pace", "6000")
    tab.click("Add loom")
    expect tab.is_visible("Enter a width from 1 to 2,000 cm.")
    tab.type("Width in cm", "150")
    tab.click("Add loom")
    expect tab.is_visible("There's already a loom called Walnut.")
    tab.type("Name", "Poplar")
    tab.click("Add loom")
    expect tab.texts(css(".looms strong")) == ["Walnut", "Poplar"]
    expect tab.texts(css(".looms small"))
      == ["300 cm wide · starts at 8,000 knots a day", "150 cm wide · starts at 6,000 knots a day"]
  })
}

test "a weaver can't add a loom" {
  play(() => {
    (wes, _) = invited("wes")
    expect add_loom(wes, "Mine", 100, 1_000) fails e and e.kind is :forbidden
    expect signed_in("admin").send(Server.looms.list()).is_empty()
    expect wes.open_tab("/workshop").is_visible("That's for the order desk")
  })
}
