import calls { Edit }
import test_server { every_time }
import test_tabs { BrowserTab, css }
import server/scenarios { becomes_true, wait }
import ./helpers { add_loom, carpet_of, estimate, open_with_weavers, open_workshop, type_size }
import ./looms { LoomDetails }
import ./main { play }
import ./people

with scenarios, test_tabs

fn fill_in(tab: BrowserTab, loom_name: Str) {
  tab.click("Choose {loom_name}")
  tab.type("Carpet", "Gabbeh")
  tab.type("Customer", "Mr Lindqvist")
}

test "the desk sees the working days on every loom that's wide enough, soonest first" {
  play(() => {
    shop = open_workshop()
    _ = add_loom(shop.desk, "Willow", 149, 20_000)
    shop.place(shop.walnut, "Heriz", carpet_of(300, 400, 120))
    tab = estimate(shop, "150", "200", "150")
    expect tab.texts(css(".figure")) == ["30,000 knots"]
    expect tab.texts(css(".offers h3")) == ["Poplar", "Walnut"]
    expect tab.texts(css(".when strong")) == ["6 working days", "10 working days"]
    expect tab.texts(css(".when small")) == ["Ready Tue, Mar 9, 2027", "Ready Mon, Mar 15, 2027"]
    expect tab.texts(css(".wait small"))
      == ["Nothing is ahead of it.", "Waits 6 working days for 1 carpet, with 48,000 knots to tie."]
    expect tab.texts(css(".ruled-out li")) == ["Willow is too narrow, at 149 cm."]
    expect tab.attribute(css(".offers li:nth-child(2) .queued"), "style") == "width: 60%;"
    expect tab.attribute(css(".offers li:nth-child(2) .woven"), "style") == "width: 40%;"

    // The faster loom makes up for its queue on a large carpet.
    tab.type("Number of rows", "1000")
    expect tab.texts(css(".offers h3")) == ["Walnut", "Poplar"]
    expect tab.texts(css(".when strong")) == ["31 working days", "40 working days"]
  })
}

test "a tie goes to the narrower loom" {
  play(() => {
    tab = estimate(open_workshop(), "100", "10", "10")
    expect tab.texts(css(".offers h3")) == ["Poplar", "Walnut"]
  })
}

test "a loom that has logged nothing for over five days, or has no weaver, is never the soonest" {
  play(() => {
    (shop, _, _) = open_with_weavers()
    shop.place(shop.walnut, "Heriz", carpet_of(200, 400, 20))
    wait(24h * 8)
    facts = css(".offers h3, .offers .badge, .when strong")
    tuesday = estimate(shop, "100", "400", "200")
    expect tuesday.texts(facts) == [
      "Walnut", "Soonest", "Nothing logged for 5 working days", "10 working days",
      "Poplar", "16 working days",
    ]
    tuesday.close()

    wait(24h)
    tab = estimate(shop, "100", "400", "200")
    walnut: List<Text> = ["Walnut", "Nothing logged for 6 working days", "10 working days"]
    expect tab.texts(facts)[..3] == ["Poplar", "Soonest", "16 working days"]
    expect tab.texts(facts)[3..] == walnut
    expect tab.attribute(css(".offers li:nth-child(1) .woven"), "style") == "width: 100%;"
    expect tab.attribute(css(".offers li:nth-child(2) .woven"), "style") == "width: 62%;"

    if each(false, true) {
      yara = shop.desk.send(Server.people.list()).first_where(it => it.name == "yara")?.id
      shop.desk.send(Server.people.set_loom(yara else panic("she was invited"), none))
      expect becomes_true(15s, () => tab.texts(facts)[..3] == walnut)
      expect tab.texts(facts)[3..] == ["Poplar", "No weaver", "16 working days"]
    }

    fill_in(tab, "Walnut")
    tab.click("Place order")
    expect tab.is_visible("Order 102 is in Walnut's queue.")
  })
}

test "the desk is told if no loom will do, or if a measure can't be right" {
  play(() => {
    tab = estimate(open_workshop(), "301", "200", "150")
    expect tab.is_visible("No loom can take this carpet.")
    tab.type("Width in cm", "200")
    tab.type("Knots per row", "20000")
    tab.type("Number of rows", "50000")
    expect tab.is_visible("Walnut would take many years.")
    tab.type("Number of rows", "0")
    tab.press("tab")
    expect tab.is_visible("Enter from 1 to 50,000 rows.")
  })
}

test "an order is placed once, whatever the network does" {
  play(() => {
    shop = open_workshop()
    tab = estimate(shop, "150", "200", "150")
    fill_in(tab, "Poplar")
    expect tab.value("Promise it for") == "2027-03-11"
    tab.set_network(each(:ok, :lost_request(1), :lost_reply(1), :repeat(5s)))
    tab.click("Place order")
    expect becomes_true(45s, () => tab.is_visible("Order 101 is in Poplar's queue."))
    wait(45s)
    expect shop.offer(shop.poplar, carpet_of(1, 1, 1)).knots_ahead == 30_000
  })
}

fn press_while_offered(tab: BrowserTab) {
  for _ in 0..5 {
    if tab.is_visible("Place order") { tab.click("Place order") }
    wait(5s)
  }
}

test "if every reply is lost, the form goes once its order is known, and a new one places another" {
  play(() => {
    (shop, _, _) = open_with_weavers()
    tab = estimate(shop, "200", "400", "40")
    fill_in(tab, "Walnut")
    tab.set_network(:lost_reply(every_time))
    tab.click("Place order")
    wait(2m)
    tab.set_network(:ok)
    press_while_offered(tab)
    expect shop.order_numbers() == [101]
    expect tab.address() == "/orders/101" and tab.count(css("dialog")) == 0

    tab.click("New order")
    type_size(tab, "200", "400", "40")
    fill_in(tab, "Walnut")
    tab.click("Place order")
    expect tab.address() == "/orders/102" and shop.order_numbers() == [101, 102]
    expect tab.count(css(".toast")) == 1
    expect not tab.screen().contains("may not have been saved")
  })
}

test "while the page can't tell whether an order was saved, it says so, and a press adds no other" {
  play(() => {
    shop = open_workshop()
    tab = estimate(shop, "200", "400", "40")
    fill_in(tab, "Walnut")
    tab.set_network(:lost_reply(every_time), only: "/_calls/orders/")
    for _ in 0..4 {
      tab.click("Place order")
      wait(1m)
    }

    expect tab.has_text(css("dialog"), "This order may not have been saved.")
    expect shop.order_numbers() == [101]
    tab.set_network(:ok)
    expect becomes_true(1m, () => tab.address() == "/orders/101")
  })
}

type Trouble = replies_lost | requests_lost | all_replies_lost | order_replies_lost | offline
type NextTry = same_form | corrected_form | other_loom | other_size

test "a form places one order and is then left, whatever was lost and however the desk tries again" {
  set_time_limit(3m)
  play(() => {
    shop = open_workshop()
    tab = estimate(shop, "100", "400", "40")
    fill_in(tab, "Walnut")
    match each(Trouble.all) {
      :replies_lost => tab.set_network(:lost_reply(every_time))
      :requests_lost => tab.set_network(:lost_request(every_time))
      :all_replies_lost => tab.set_network(:lost_reply(every_time), only: "/_calls/")
      :order_replies_lost => tab.set_network(:lost_reply(every_time), only: "/_calls/orders/")
      :offline => tab.set_network(:offline)
    }

    tab.click("Place order")
    wait(2m)
    tab.set_network(:ok)
    wait(1m)
    next_try = each(NextTry.all)
    if tab.is_visible("Place order") {
      match next_try {
        :same_form => {}
        :corrected_form => tab.type("Customer", "Mrs Lindqvist")
        :other_loom | :other_size => {
          tab.click("Cancel")
          if next_try is :other_size { tab.type("Number of rows", "41") }
          fill_in(tab, "Poplar")
        }
      }
    }

    press_while_offered(tab)
    expect shop.order_numbers() == [101] and tab.address() == "/orders/101"
    expect not tab.screen().contains("may not have been saved")
  })
}

test "if the queue changes while the desk types, they're stopped and shown the new estimate" {
  play(() => {
    shop = open_workshop()
    tab = estimate(shop, "150", "200", "150")
    fill_in(tab, "Poplar")

    // Either the page hears of the other order first, or the server gets this one second.
    is_overtaken = each(false, true)
    if is_overtaken {
      tab.set_network(:late_request(2s))
      tab.click("Place order")
    }

    shop.place(shop.poplar, "Kilim", carpet_of(100, 100, 100))
    wait(10s)
    tab.set_network(:ok)
    if not is_overtaken { tab.click("Place order") }
    expect tab.has_text(css("dialog"), "Poplar's queue has changed since you saw that estimate.")
    expect tab.texts(css(".estimate")) == ["Ready in 8 working days, on Thu, Mar 11, 2027."]
    expect tab.value("Customer") == "Mr Lindqvist" and tab.value("Promise it for") == "2027-03-15"
    expect shop.offer(shop.poplar, carpet_of(1, 1, 1)).carpets_ahead == 1

    tab.click("Place order")
    expect tab.is_visible("Order 102 is in Poplar's queue.")
  })
}

const details: List<(Text, Text)> = [
  ("Carpet", "Gabbeh"),
  ("Customer", "Mr Lindqvist"),
  ("Phone or email", "555 0199"),
  ("Notes for the weavers", "Ivory border"),
]

fn type_details(tab: BrowserTab) {
  for (label, text) in details { tab.type(label, text) }
}

fn has_details(tab: BrowserTab) -> Bool { details.all(((label, text)) => tab.value(label) == text) }
fn has_no_details(tab: BrowserTab) -> Bool { details.all(((label, _)) => tab.value(label) == "") }

test "after a refusal, the desk chooses another loom and types nothing again" {
  play(() => {
    (shop, _, _) = open_with_weavers()
    tab = estimate(shop, "100", "400", "100")
    tab.click("Choose Walnut")
    type_details(tab)
    shop.place(shop.walnut, "Heriz", carpet_of(200, 400, 40))
    tab.click("Place order")
    expect tab.has_text(css("dialog"), "Walnut's queue has changed")
    tab.click("Cancel")
    tab.click("Choose Poplar")
    expect has_details(tab)
    expect tab.texts(css(".estimate")) == ["Ready in 8 working days, on Thu, Mar 11, 2027."]
    expect tab.value("Promise it for") == "2027-03-15"
    tab.click("Place order")
    expect tab.texts(css("h1")) == ["Gabbeh"] and tab.is_visible("Mr Lindqvist · 555 0199")
    expect tab.is_visible("Ivory border") and tab.is_visible("Order 102 is in Poplar's queue.")

    tab.click("New order")
    expect tab.value("Width in cm") == ""
    type_size(tab, "100", "400", "100")
    tab.click("Choose Poplar")
    expect has_no_details(tab)
  })
}

type Detour = cancel | escape | other_size | no_size | loom_closed | left_by_link | left_and_back

test "the typing lasts just as long as the desk stays on New order, and a typed promise never does" {
  set_time_limit(2m)
  play(() => {
    shop = open_workshop()
    (tab, detour) = (estimate(shop, "100", "400", "100"), each(Detour.all))
    tab.click("Choose Walnut")
    type_details(tab)
    tab.type("Promise it for", "2027-04-01")
    match detour {
      :escape => tab.press("escape")
      :loom_closed => {
        walnut = LoomDetails { name: "Walnut", width: 300, starting_pace: 8_000 }
        closing = Edit.of(walnut, LoomDetails { ..walnut, takes_orders: false })
        _ = shop.desk.send(Server.looms.update(shop.walnut, closing))
        expect becomes_true(15s, () => tab.count(css("dialog")) == 0)
        wait(3s)  // Stet drops a click on a button that new data has only just moved.
      }
      else => tab.click("Cancel")
    }

    has_left = detour is :left_by_link | :left_and_back
    if has_left {
      tab.click("Board")
      if detour is :left_by_link { tab.click("New order") } else { tab.back() }
    }

    if detour is :other_size { tab.type("Number of rows", "50") }
    if detour is :no_size { tab.type("Number of rows", "") }
    type_size(tab, "100", "400", "100")
    (loom, promise) = each(("Poplar", "2027-03-15"), ("Walnut", "2027-03-10"))
    if detour is :loom_closed and loom == "Walnut" { return }
    tab.click("Choose {loom}")
    expect if has_left { has_no_details(tab) } else { has_details(tab) }
    expect tab.value("Promise it for") == promise
  })
}

test "the suggested promise spares a tenth of a long job" {
  play(() => {
    tab = estimate(open_workshop(), "200", "800", "310")
    tab.click("Choose Walnut")
    expect tab.texts(css(".estimate")) == ["Ready in 31 working days, on Tue, Apr 13, 2027."]
    expect tab.value("Promise it for") == "2027-04-19"
  })
}
