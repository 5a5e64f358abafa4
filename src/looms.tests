import calls { Seen }
import test_tabs { css }
import server/scenarios { TestClient, becomes_true }
import ./account { signed_in }
import ./helpers { carpet_of, open_workshop, placing }
import ./main { play }
import ./orders { Canceling }
import ./people { invited }

with scenarios, test_tabs

pub fn add_loom(desk: TestClient, name: LoomName, width: Width, pace: StartingPace) -> Text {
  desk.send(Server.looms.add(LoomDetails { name, width, starting_pace: pace }))
}

test "the desk adds a loom, and is told what's wrong with one" {
  play(() => {
    (desk, _) = invited("dara", :desk)
    _ = add_loom(desk, "Walnut", 300, 8_000)
    tab = desk.open_tab("/workshop")
    tab.click("Add a loom")
    tab.type("Name", " walnut")
    tab.type("Width in cm", "0")
    tab.type("Starting pace", "6000")
    tab.click("Add loom")
    expect tab.is_visible("Enter a width from 1 to 2,000 cm.")
    tab.type("Width in cm", "150")
    tab.click("Add loom")
    expect tab.is_visible("There's already a loom called Walnut.")
    tab.type("Name", "Poplar")
    tab.click("Add loom")
    expect tab.texts(css(".looms strong")) == ["Walnut", "Poplar"]
    expect tab.texts(css(".looms small"))
      == ["300 cm wide · starts at 8,000 knots a day", "150 cm wide · starts at 6,000 knots a day"]
  })
}

test "a weaver can't add a loom" {
  play(() => {
    (wes, _) = invited("wes")
    expect add_loom(wes, "Mine", 100, 1_000) fails e and e.kind is :forbidden
    expect signed_in("admin").send(Server.looms.list()).is_empty()
    expect wes.open_tab("/workshop").is_visible("That's for the order desk")
  })
}

test "a loom can be narrowed to its widest waiting carpet, and no further" {
  play(() => {
    shop = open_workshop()
    shop.place(shop.walnut, "Runner", carpet_of(80, 100, 100))
    shop.place(shop.walnut, "Heriz", carpet_of(250, 100, 100))
    tab = shop.desk.open_tab("/workshop")
    tab.click("Edit Walnut")
    tab.type("Width in cm", "249")
    tab.click("Save")
    expect tab.is_visible("A carpet in its queue is wider than that.")
    tab.type("Width in cm", "250")
    tab.click("Save")
    expect tab.is_visible("250 cm wide · starts at 8,000 knots a day")
  })
}

test "a closed loom takes no orders, even on an estimate from before" {
  play(() => {
    shop = open_workshop()
    shop.place(shop.poplar, "Kilim", carpet_of(80, 100, 100))
    offer = shop.offer(shop.poplar, carpet_of(80, 100, 100))
    tab = shop.desk.open_tab("/workshop")
    tab.click("Edit Poplar")
    tab.click("Open to new orders")
    tab.click("Save")
    expect tab.is_visible("Closed to orders")
    expect shop.desk.send(placing(offer, "Runner")) fails e
      and e.message == "Poplar is closed to new orders."

    // It stays on the board until its queue is empty.
    tab.click("Board")
    expect tab.texts(css(".free")) == ["Free now", "Closed to new orders"]
    shop.desk.send(Server.orders.cancel(Seen.of(Canceling { number: 101, rows_done: 0 })))
    expect becomes_true(15s, () => tab.texts(css(".free")) == ["Free now"])
  })
}

test "the desk gives weavers a loom, and someone who leaves gives theirs up" {
  play(() => {
    (shop, (wes, wes_id), _) = (open_workshop(), invited("wes"), invited("yara"))
    expect wes.send(Server.people.set_loom(wes_id, shop.walnut)) fails e and e.kind is :forbidden
    expect not shop.offer(shop.walnut, carpet_of(1, 1, 1)).has_weavers

    tab = shop.desk.open_tab("/people")
    tab.type("yara's loom", "Walnut")
    tab.type("wes's loom", "Walnut")
    tab.click("Workshop")
    expect tab.texts(css(".weavers")) == ["wes and yara", "Give it a weaver"]
    expect shop.offer(shop.walnut, carpet_of(1, 1, 1)).has_weavers

    shop.desk.send(Server.people.set_disabled(wes_id, true))
    expect shop.desk.send(Server.people.set_loom(wes_id, shop.walnut)) fails e
      and e.kind is :invalid
    tab.click("People")
    tab.type("yara's loom", "No loom")
    tab.click("Workshop")
    expect tab.texts(css(".weavers")) == ["Give it a weaver", "Give it a weaver"]
  })
}
