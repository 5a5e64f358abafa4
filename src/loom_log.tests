import test_tabs { BrowserTab, css }
import server/scenarios { TestClient, becomes_true, wait }
import ./helpers { logging, march, weaving }
import ./main { play }

with scenarios, test_tabs

fn own_loom(weaver: TestClient) -> BrowserTab {
  tab = weaver.open_tab("/")
  tab.click("Log today's rows")
  tab
}

fn log_rows(tab: BrowserTab, rows: Str, button: Str = "Log rows") {
  tab.type("Rows woven", rows)
  tab.click(button)
}

test "a weaver logs today and two days that they missed, and sees them as knots" {
  play(() => {
    (_, wes) = weaving()
    wait(48h)
    tab = own_loom(wes)
    expect tab.is_visible("No rows have been logged in the last two weeks.")
    expect tab.texts(css("option")) == ["Today", "Yesterday", "Mon, Mar 1"]
    expect tab.has_text(css(".pace"), "the desk's figure of 8,000 knots a day")
    log_rows(tab, "25")
    expect tab.is_visible("Logged 25 rows, or 10,000 knots.") and tab.value("Rows woven") == ""
    tab.type("Day", "Yesterday")
    log_rows(tab, "10")
    tab.type("Day", "Mon, Mar 1")
    log_rows(tab, "19")

    expect tab.texts(css(".figure")) == ["26,400 knots to tie"]
    expect tab.texts(css(".so-far")) == ["54 of 120 rows woven · 400 knots a row"]
    expect tab.texts(css(".log-lines strong"))
      == ["Today", "25 rows", "Yesterday", "10 rows", "Mon, Mar 1", "19 rows"]
    expect tab.texts(css(".amount small")) == ["10,000 knots", "4,000 knots", "7,600 knots"]
    expect tab.has_text(css(".pace"), "7,200 knots a day, its average over 3 working days")

    expect (tab.count(css(".column")), tab.count(css(".day-off"))) == (14, 4)
    expect tab.attribute(css(".chart li:nth-child(13)"), "aria-label")
      == "Tue, Mar 2, 2027: 4,000 knots"
    expect tab.attribute(css(".chart li:nth-child(13) .column"), "style") == "height: 40%;"
    expect tab.attribute(css(".pace-line"), "style") == "bottom: 72%;"
  })
}

test "a weaver is asked about a figure that looks too large, and can correct one" {
  play(() => {
    tab = own_loom(weaving().1)
    log_rows(tab, "0")
    expect tab.is_visible("A day with no rows doesn't need logging.")
    log_rows(tab, "121")
    expect tab.is_visible("The carpet has only 120 rows left to log.")
    log_rows(tab, "70")
    tab.click("Cancel")
    expect tab.count(css(".amount")) == 0 and tab.value("Rows woven") == "70"
    log_rows(tab, "17")
    log_rows(tab, "18", button: "Replace rows")
    expect tab.texts(css(".amount strong")) == ["18 rows"]

    tab.click("Correct Heriz, Today")
    tab.type("The right number of rows", "0")
    tab.click("Save")
    expect tab.texts(css(".figure")) == ["48,000 knots to tie"] and tab.count(css(".amount")) == 0
  })
}

test "a correction that looks too large is asked about too" {
  play(() => {
    (_, wes) = weaving()
    wes.send(logging(101, march(1), 10))
    tab = own_loom(wes)
    tab.click("Correct Heriz, Today")
    tab.type("The right number of rows", "110")
    tab.click("Save")
    expect tab.is_visible("110 rows in one day?")
    tab.press("escape")
    expect tab.texts(css(".amount strong")) == ["10 rows"]
    expect tab.value("The right number of rows") == "110"
    tab.click("Save")
    tab.click("Yes, log them")
    expect tab.texts(css(".amount strong")) == ["110 rows"] and tab.count(css("dialog")) == 0
  })
}

// Heriz has 120 rows, and 20 of them are a day's work.
test "however a figure is entered, it's saved unasked just if it's at most three days' work" {
  play(() => {
    (shop, wes) = weaving()
    wait(24h)
    wes.send(logging(101, march(1), 10))
    (tab, rows) = (own_loom(wes), each(60, 61, 110, 121))
    match each("new", "replaced", "corrected") {
      "new" => log_rows(tab, "{rows}")
      "replaced" => {
        tab.type("Day", "Yesterday")
        log_rows(tab, "{rows}", button: "Replace rows")
      }
      else => {
        tab.click("Correct Heriz, Yesterday")
        tab.type("The right number of rows", "{rows}")
        tab.click("Save")
      }
    }

    lines = wes.send(Server.loom_log.one(shop.walnut)).lines
    expect lines.any(line => line.logged.rows == rows) == (rows <= 60)

    // One that doesn't fit the carpet is refused, with no question first.
    expect tab.is_visible("{rows} rows in one day?") == (60 < rows <= 120)
  })
}

test "finishing a carpet brings up the next, and beginning that closes the first one's log" {
  play(() => {
    tab = own_loom(weaving().1)
    log_rows(tab, "120")
    tab.click("Yes, log them")
    expect tab.is_visible("Heriz is finished!") and tab.texts(css(".about h2")) == ["Kilim"]
    expect tab.is_visible("Correct Heriz, Today")
    log_rows(tab, "100")
    expect not tab.is_visible("Correct Heriz, Today") and tab.is_visible("Correct Kilim, Today")
    expect tab.has_text(css(".empty"), "Nothing is on this loom.")
    expect tab.attribute(css(".chart li:last-child"), "aria-label")
      == "Mon, Mar 1, 2027: 58,000 knots"
  })
}

test "the day that's chosen lasts until midnight, and then the form is on today again" {
  play(() => {
    (shop, wes) = weaving()
    wait(48h + 14h + 45m)
    (tab, choice, is_next_day) = (own_loom(wes), each(0..3), each(false, true))
    tab.type("Day", tab.texts(css("option"))[choice])
    wait(if is_next_day { 26m } else { 11m })
    log_rows(tab, "20")
    lines = wes.send(Server.loom_log.one(shop.walnut)).lines
    expect lines.map(line => line.logged.day) == [march(if is_next_day { 4 } else { 3 - choice })]
  })
}

test "a day's rows are logged once, whatever the network does" {
  play(() => {
    tab = own_loom(weaving().1)
    tab.set_network(each(:lost_request(1), :lost_reply(1), :repeat(5s)))
    log_rows(tab, "20")
    wait(45s)
    expect tab.texts(css(".figure")) == ["40,000 knots to tie"] and tab.value("Rows woven") == ""
  })
}

test "a weaver doesn't overwrite their partner's figure without being told" {
  play(() => {
    (shop, wes) = weaving()
    (tab, yara) = (own_loom(wes), shop.weaver("yara", shop.walnut))
    tab.type("Rows woven", "21")
    yara.send(logging(101, march(1), 20))
    expect becomes_true(15s, () => tab.is_visible("Heriz · yara"))
    expect tab.is_visible("One figure for the whole loom, and not each weaver.")
    tab.press_in("Rows woven", "enter")
    expect tab.texts(css(".amount strong")) == ["20 rows"]
      and tab.has_text(css(".log-form"), "changed")
    tab.click("Replace rows")
    expect tab.texts(css(".amount strong")) == ["21 rows"] and tab.is_visible("Heriz · wes")
  })
}

test "another loom's weaver can look, and is offered nothing to press" {
  play(() => {
    (shop, wes) = weaving()
    wes.send(logging(101, march(1), 20))
    tab = shop.weaver("yara", shop.poplar).open_tab("/")
    tab.click("Walnut")
    expect tab.texts(css(".amount strong")) == ["20 rows"]
    expect tab.count(css("main button")) == 0
  })
}

test "the log shows just the days that can still be corrected" {
  play(() => {
    (_, wes) = weaving()
    wait(24h)
    for day in 1..=2 { wes.send(logging(101, march(day), 20)) }
    wait(24h * 13)
    tab = own_loom(wes)
    expect tab.texts(css(".log-lines strong")) == ["Tue, Mar 2", "20 rows"]
    expect tab.texts(css("option")).last() == "Tue, Mar 2"
  })
}
