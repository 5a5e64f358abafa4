import test_tabs { BrowserTab, css }
import server/scenarios { becomes_true, wait }
import ./helpers {
  carpet_of, estimate, give_off, logging, march, open_with_weavers, open_workshop, surgery, weaving,
}
import ./main { play }
import ./people { invited }
import ./time_off { SpellDetails }

with scenarios, test_tabs

fn style_of(tab: BrowserTab, selector: Str) -> Text {
  tab.attribute(css(selector), "style") else ""
}

test "an empty board tells the desk how to begin, and offers a weaver nothing" {
  play(() => {
    (office, floor) = (invited("dara", :desk).0.open_tab("/"), invited("wes").0.open_tab("/"))
    expect office.is_visible("No looms yet") and floor.is_visible("No looms yet")
    for link in ["Set up the workshop", "Estimate an order", "People"] {
      expect office.is_visible(link) and not floor.is_visible(link)
    }
  })
}

test "the board shows each queue in knots and days, and follows the log" {
  play(() => {
    (shop, wes) = weaving()
    tab = shop.desk.open_tab("/")
    wes.send(logging(101, march(1), 30))
    expect becomes_true(15s, () => tab.texts(css(".stats dd")) == ["46,000", "12,000", "2", "0"])
    expect tab.texts(css(".facts"))
      == ["300 cm · 8,000 knots a day · wes", "150 cm · 5,000 knots a day"]
    expect tab.texts(css(".free")) == ["Free in 6 working days", "Free now"]
    expect tab.texts(css(".badge")) == ["No weaver"]
    expect tab.texts(css(".what a")) == ["Heriz", "Kilim"]
    expect tab.texts(css(".what small")) == ["25% · 36,000 knots to go", "Waiting · 10,000 knots"]
    expect tab.texts(css(".when strong")) == ["Ready Mar 8", "Ready Mar 9"]
    expect tab.texts(css(".when small")) == ["Promised Mar 11", "Promised Mar 15"]

    // The timeline is 28 days long, and three quarters of the carpet's 120 units are bare.
    expect style_of(tab, "li:first-child .bar") == "left: 0%; width: 28.6%;"
    expect style_of(tab, "li:last-child .bar") == "left: 28.6%; width: 3.6%;"
    expect style_of(tab, "li:first-child .promise") == "left: 39.3%;"
    expect tab.attribute(css(".unwoven"), "height") == "90"
  })
}

test "a carpet is running late once it can't be finished by its promised day, and not on that day" {
  play(() => {
    (shop, wes) = weaving()
    wes.send(logging(101, march(1), 20))

    // Heriz needs five more days, and is promised for Thursday the 11th.
    wait(24h * 4)
    tab = shop.desk.open_tab("/")
    expect tab.texts(css(".when strong")) == ["Ready Mar 11", "Ready Mar 15"]
    expect tab.texts(css(".stats dd"))[3] == "0"
    expect tab.is_visible("Nothing logged for 3 working days")
    tab.close()

    wait(24h * 3)
    monday = shop.desk.open_tab("/")
    expect monday.texts(css(".when small")) == ["Late for Mar 11", "Late for Mar 15"]
    expect monday.texts(css(".stats dd")) == ["50,000", "0", "2", "2"]
  })
}

test "on its promised day, a carpet with a day's work left is on time, and holds its loom for today" {
  play(() => {
    ((shop, _, _), carpet) = (open_with_weavers(), carpet_of(100, 400, 20))
    shop.place(shop.walnut, "Heriz", carpet, march(2))
    wait(24h)
    tab = shop.desk.open_tab("/")
    expect tab.texts(css(".free")) == ["Free after today", "Free now"]
    tab.click("Heriz")
    expect tab.is_visible("On the promised day") and tab.texts(css(".badge")) == ["Waiting"]
    expect estimate(shop, "100", "400", "20")
        .texts(css(".offers :is(h3, .badge, .when small, .wait)"))
      == [
        "Walnut",
        "Soonest",
        "Ready Wed, Mar 3, 2027",
        "Waits the rest of today for 1 carpet, with 8,000 knots to tie.",
        "Poplar",
        "Ready Thu, Mar 4, 2027",
        "Nothing is ahead of it.",
      ]
  })
}

test "a long queue has its months marked, and one that has all but stopped has no date" {
  play(() => {
    (shop, wes) = weaving()
    shop.place(shop.walnut, "Tabriz", carpet_of(300, 1_000, 550))
    tab = shop.desk.open_tab("/")
    expect tab.texts(css(".axis span")) == ["Today", "Apr", "May", "Jun"]
    tab.close()

    shop.place(shop.walnut, "Isfahan", carpet_of(300, 2_000, 1_000))
    wait(48h)
    for day in 1..=3 { wes.send(logging(101, march(day), 1)) }
    later = shop.desk.open_tab("/")
    expect later.texts(css(".when strong")).last() == "Years away"
    expect later.texts(css(".stats dd"))[3] == "4"
  })
}

test "the last 7 days reach back to the day after this weekday, and an idle loom owes no log" {
  play(() => {
    shop = open_workshop()
    wes = shop.weaver("wes", shop.walnut)
    shop.place(shop.walnut, "Mat", carpet_of(50, 100, 30))
    wait(24h * 7)
    wes.send(logging(101, march(1), 10))
    wes.send(logging(101, march(2), 20))
    shop.place(shop.walnut, "Kilim", carpet_of(100, 100, 100))
    tab = wes.open_tab("/")
    expect tab.texts(css(".stats dd")) == ["10,000", "2,000", "1", "0"]
    expect tab.texts(css(".badge")) == ["No weaver"]
  })
}

test "time off is drawn on its own loom's timeline, even an idle one's, and is cut at each end" {
  play(() => {
    shop = open_workshop()
    wes = shop.weaver("wes", shop.walnut)
    wait(24h)
    give_off(shop, 4, 10)
    if each(false, true) { shop.place(shop.walnut, "Mat", carpet_of(50, 100, 30)) }
    for details in [
      surgery(1, 3),
      surgery(29, 31),
      surgery(1, 1),
      SpellDetails { reason: "Leave", first: march(30), last: march(30).plus_days(60) },
    ] {
      _ = shop.desk.send(Server.time_off.add(shop.poplar, details, []))
    }

    // The timeline is 28 days long, from March 2 to 29.
    tab = wes.open_tab("/")
    expect tab.texts(css(".days-off small"))
      == ["Mar 4 to Mar 10", "Mar 1 to Mar 3 · Mar 29 to Mar 31"]
    (walnut, poplar) = ("[aria-label=Walnut]", "[aria-label=Poplar]")
    expect style_of(tab, "{walnut} li:first-child .off") == "left: 7.1%; width: 25%;"
    expect style_of(tab, "{poplar} .off:first-child") == "left: 0%; width: 7.1%;"
    expect style_of(tab, "{poplar} .off:last-child") == "left: 96.4%; width: 3.6%;"
    expect tab.has_text(css(".legend"), "Time off") and not tab.screen().contains("Surgery")
  })
}

test "on the timeline, a carpet is colored by whether it's late, and not by its dye" {
  play(() => {
    (shop, mat) = (open_workshop(), carpet_of(100, 400, 40))
    for day in [31, 5] { shop.place(shop.walnut, "Due on {day}", mat, march(day)) }

    wait(48h)
    tab = shop.desk.open_tab("/")
    expect tab.texts(css(".timeline .late a")) == ["Due on 5"]
    expect tab.count(css(".timeline [class*=dye]")) == 0
    expect tab.has_text(css(".legend .late"), "Running late")
  })
}
