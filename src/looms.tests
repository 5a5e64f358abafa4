import calls { ExportCall, Seen }
import test_tabs { BrowserTab, css }
import server/scenarios { TestClient, becomes_true, kill, start, wait }
import ./account { signed_in }
import ./helpers {
  Workshop, add_loom, canceling, carpet_of, estimate, logging, march, open_with_weavers,
  open_workshop, placing,
}
import ./main { play }
import ./people { invited }

with scenarios, test_tabs

test "the desk adds a loom, and is told what's wrong with one" {
  play(() => {
    (desk, _) = invited("dara", :desk)
    _ = add_loom(desk, "Walnut", 300, 8_000)
    tab = desk.open_tab("/workshop")
    tab.click("Add a loom")
    tab.type("Name", " walnut")
    tab.type("Width in cm", "0")
    tab.type("Starting pace", "6000")
    tab.click("Add loom")
    expect tab.is_visible("Enter a width from 1 to 2,000 cm.")
    tab.type("Width in cm", "150")
    tab.click("Add loom")
    expect tab.is_visible("There's already a loom called Walnut.")
    tab.type("Name", "Poplar")
    tab.click("Add loom")
    expect tab.texts(css(".looms strong")) == ["Walnut", "Poplar"]
    expect tab.texts(css(".looms small"))
      == ["300 cm wide · starts at 8,000 knots a day", "150 cm wide · starts at 6,000 knots a day"]
  })
}

test "a weaver can't add a loom" {
  play(() => {
    (wes, _) = invited("wes")
    expect add_loom(wes, "Mine", 100, 1_000) fails e and e.kind is :forbidden
    expect signed_in("admin").send(Server.looms.list()).is_empty()
    expect wes.open_tab("/workshop").is_visible("That's for the order desk")
  })
}

test "a loom can be narrowed to its widest waiting carpet, and no further" {
  play(() => {
    shop = open_workshop()
    shop.place(shop.walnut, "Runner", carpet_of(80, 100, 100))
    shop.place(shop.walnut, "Heriz", carpet_of(250, 100, 100))
    tab = shop.desk.open_tab("/workshop")
    tab.click("Edit Walnut")
    tab.type("Width in cm", "249")
    tab.click("Save")
    expect tab.is_visible("A carpet in its queue is wider than that.")
    tab.type("Width in cm", "250")
    tab.click("Save")
    expect tab.is_visible("250 cm wide · starts at 8,000 knots a day")
  })
}

test "a closed loom takes no orders, even on an estimate from before" {
  play(() => {
    shop = open_workshop()
    shop.place(shop.poplar, "Kilim", carpet_of(80, 100, 100))
    offer = shop.offer(shop.poplar, carpet_of(80, 100, 100))
    tab = shop.desk.open_tab("/workshop")
    tab.click("Edit Poplar")
    tab.click("Open to new orders")
    tab.click("Save")
    expect tab.is_visible("Closed to orders")
    expect shop.desk.send(placing(offer, "Runner")) fails e
      and e.message == "Poplar is closed to new orders."

    // It stays on the board until its queue is empty.
    tab.click("Board")
    expect tab.texts(css(".free")) == ["Free now", "Closed to new orders"]
    shop.desk.send(canceling(101))
    expect becomes_true(15s, () => tab.texts(css(".free")) == ["Free now"])
  })
}

test "the desk gives weavers a loom, and someone who leaves gives theirs up" {
  play(() => {
    (shop, (wes, wes_id), _) = (open_workshop(), invited("wes"), invited("yara"))
    expect wes.send(Server.people.set_loom(wes_id, shop.walnut)) fails e and e.kind is :forbidden
    expect not shop.offer(shop.walnut, carpet_of(1, 1, 1)).has_weavers

    tab = shop.desk.open_tab("/people")
    tab.type("yara's loom", "Walnut")
    tab.type("wes's loom", "Walnut")
    tab.click("Workshop")
    expect tab.texts(css(".weavers")) == ["wes and yara", "Give it a weaver"]
    expect shop.offer(shop.walnut, carpet_of(1, 1, 1)).has_weavers

    shop.desk.send(Server.people.set_disabled(wes_id, true))
    expect shop.desk.send(Server.people.set_loom(wes_id, shop.walnut)) fails e
      and e.kind is :invalid
    tab.click("People")
    tab.type("yara's loom", "No loom")
    tab.click("Workshop")
    expect tab.texts(css(".weavers")) == ["Give it a weaver", "Give it a weaver"]
  })
}

// ## A fixed pace

fn fix_pace(tab: BrowserTab, loom_name: Str, pace: Str) {
  tab.click("Edit {loom_name}")
  tab.type("Fixed pace", pace)
  tab.click("Save")
}

test "the desk overrules the pace of three small mats, and then hands it back to the log" {
  play(() => {
    (shop, wes, _) = open_with_weavers()
    for _ in 0..3 { shop.place(shop.walnut, "Mat", carpet_of(50, 50, 10)) }
    wait(48h)
    for day in 1..=3 { wes.send(logging(100 + day, march(day), 10)) }
    (offers, settings) = (estimate(shop, "200", "400", "200"), shop.desk.open_tab("/workshop"))
    slow: List<Text> = ["300 cm · 500 knots a day", "160 working days", "Ready Wed, Oct 13, 2027"]
    facts = css(".loom small, .when > *")
    expect offers.texts(facts) == slow
    earlier = shop.offer(shop.walnut, carpet_of(200, 400, 200))

    fix_pace(settings, "Walnut", "8000")
    marked = "8,000 knots a day, set by the desk"
    expect settings.has_text(css(".looms"), "goes by {marked}")
    expect becomes_true(15s, () => {
      offers.texts(facts) == ["300 cm · {marked}", "10 working days", "Ready Wed, Mar 17, 2027"]
    })

    expect shop.desk.send(placing(earlier, "Heriz")) fails e and e.code == "changed_elsewhere"
    floor = wes.open_tab("/")
    expect floor.is_visible("300 cm · {marked} · wes")
    floor.click("My loom")
    expect floor.is_visible("300 cm · {marked} · wes") and not floor.is_visible("Workshop")
    expect floor.texts(css(".pace")) == [
      "Its dates go by {marked}. Its log measures 500 knots a day, its average over 3 working days.",
    ]

    fix_pace(settings, "Walnut", "")
    expect becomes_true(15s, () => offers.texts(facts) == slow)
  })
}

test "a fixed pace needs no log, has the starting pace's limits, and outlasts an edit and a restart" {
  play(() => {
    (shop, _, _) = open_with_weavers()
    tab = shop.desk.open_tab("/workshop")
    fix_pace(tab, "Poplar", each("0", "500001"))
    expect tab.is_visible("Enter from 1 to 500,000 knots a day.")
    tab.type("Fixed pace", "10000")
    tab.click("Save")
    tab.click("Edit Poplar")
    tab.type("Starting pace", "4000")
    tab.click("Save")
    kill()
    start([])
    offer = shop.offer(shop.poplar, carpet_of(100, 400, 100))
    expect (offer.working_days, offer.estimate.finish) == (4, march(5))
    expect shop.desk.open_tab("/looms/{shop.poplar}").texts(css(".pace")) == [
      "Its dates go by 10,000 knots a day, set by the desk. It has logged too few days to measure.",
    ]
  })
}

test "a pace of 8 leaves a carpet with no date, though the board still counts its loom's days" {
  play(() => {
    (shop, _, _) = open_with_weavers()
    shop.place(shop.walnut, "Heriz", carpet_of(100, 400, 100), march(10))
    tab = shop.desk.open_tab("/workshop")
    fix_pace(tab, "Walnut", "8")
    tab.click("Board")
    expect tab.texts(css(".free")) == ["Free in 5,000 working days", "Free now"]
    tab.click("Heriz")
    expect tab.texts(css(".stats dd"))[4..] == ["Years away", "Long after its promise"]

    tab.click("Move to another loom")
    expect tab.has_text(css("main"), "On Walnut it's ready years from now.")
    expect tab.texts(css(".offers :is(h3, .badge, .when small)"))
      == ["Poplar", "Soonest", "Ready Thu, Mar 11, 2027", "Late"]
    tab.click("Move to Poplar")
    tab.click("I've checked that weaving hasn't begun")
    expect tab.is_visible("Order 101 is in Poplar's queue.")
  })
}

test "the owner can fix a pace, which its weaver can neither change nor hand back" {
  play(() => {
    (shop, _, yara) = open_with_weavers()
    (carpet, free) =
      (carpet_of(100, 400, 100), LoomDetails { name: "Poplar", width: 150, starting_pace: 5_000 })
    fixed = LoomDetails { ..free, fixed_pace: 5_001 }
    (earlier, fixing) =
      (shop.offer(shop.poplar, carpet), Server.looms.update(shop.poplar, Edit.of(free, fixed)))
    expect yara.send(fixing) fails e and e.kind is :forbidden
    zero = ExportCall { ..fixing, body: fixing.body.replace(":5001", ":0") }
    expect shop.desk.post_call(zero).status() == 400

    _ = signed_in("admin").send(fixing)
    expect yara.send(Server.looms.update(shop.poplar, Edit.of(fixed, free))) fails e
      and e.kind is :forbidden
    expect shop.offer(shop.poplar, carpet).pace == 5_001

    // That didn't change the estimate's day, so it still stands.
    expect shop.desk.send(placing(earlier, "Kilim")) == 101
  })
}
