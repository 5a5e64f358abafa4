import test_tabs { BrowserTab, css }
import server/scenarios { start, wait }
import ./account { signed_in }
import ./calendar { usual_week }
import ./helpers { Workshop, carpet_of, date, logging, march, open_workshop, placing, weaving }
import ./main { play }
import ./time_off { SpellDetails }
import ./board
import ./loom_log

with scenarios, test_tabs

fn add_by_form(tab: BrowserTab, reason: Str, first: Str, last: Str) {
  tab.type("Holiday", reason)
  tab.type("First day", first)
  tab.type("Last day, if later", last)
  tab.click("Add holiday")
}

test "working on Saturdays brings the dates forward, and a week needs a working day" {
  play(() => {
    tab = weaving().0.desk.open_tab("/workshop")
    for weekday in ["Monday", "Tuesday", "Wednesday", "Thursday", "Friday"] { tab.click(weekday) }
    tab.click("Save the week")
    expect tab.has_text(css("body"), "Choose at least one working day.")
    for weekday in ["Saturday", "Monday", "Tuesday", "Wednesday", "Thursday", "Friday"] {
      tab.click(weekday)
    }

    tab.click("Save the week")
    tab.click("Board")
    expect tab.texts(css(".when strong")) == ["Ready Mar 8", "Ready Mar 10"]
  })
}

test "a new week doesn't count against a loom for the days off that it has had" {
  play(() => {
    shop = open_workshop()
    shop.place(shop.walnut, "Tabriz", carpet_of(300, 400, 400))
    wes = shop.weaver("wes", shop.walnut)
    wait(24h * 14)
    for day in [2, 3, 4, 5, 8, 9, 10, 11, 12] { wes.send(logging(101, march(day), 20)) }

    // Tabriz needs 11 more days, and today is the first.
    expect wes.send(Server.board.overview()).looms[0].queue[0].finish == march(29)
    six_days: Week = [:monday, :tuesday, :wednesday, :thursday, :friday, :saturday]
    _ = shop.desk.send(Server.working_days.set_week(Edit.of(usual_week, six_days)))
    walnut = copy wes.send(Server.board.overview()).looms[0]
    expect (walnut.pace, walnut.days_unlogged) == (8_000, 0)
    expect walnut.queue[0].finish == march(26)
  })
}

test "a holiday puts the dates back, and an estimate from before it is refused" {
  play(() => {
    (shop, _) = weaving()
    offer = shop.offer(shop.walnut, carpet_of(100, 100, 100))
    tab = shop.desk.open_tab("/workshop")
    add_by_form(tab, "A wedding", "2027-03-08", "")
    add_by_form(tab, "Repairs", "2027-03-03", "2027-03-04")
    expect tab.texts(css(".holidays small"))
      == ["Wed, Mar 3, 2027 to Thu, Mar 4, 2027", "Mon, Mar 8, 2027"]
    expect shop.desk.send(placing(offer, "Runner")) fails e and e.code == "changed_elsewhere"

    tab.click("Board")
    expect tab.texts(css(".when strong")) == ["Ready Mar 12", "Ready Mar 16"]
    tab.click("Workshop")
    tab.click("Remove Repairs")
    tab.click("Board")
    expect tab.texts(css(".when strong")) == ["Ready Mar 10", "Ready Mar 12"]
  })
}

test "a holiday whose dates can't be right is refused" {
  play(() => {
    tab = signed_in("admin").open_tab("/workshop")
    add_by_form(tab, "Nowruz", "2027-03-21", "2027-03-20")
    expect tab.is_visible("That's before the first day.")
    add_by_form(tab, "Nowruz", "2027-03-21", "2072-03-24")
    expect tab.is_visible("That's over a year. Check the dates.")
    add_by_form(tab, "Nowruz", "2026-03-21", "")
    expect tab.is_visible("That was over a month ago. Check the year.")
    expect tab.count(css(".holidays li")) == 0
  })
}

test "a holiday begins within three years, or is refused at its first day" {
  play(() => {
    tab = signed_in("admin").open_tab("/workshop")
    (first, last) = each(
      ("2072-03-02", "2072-03-05"),
      ("2072-03-02", "2027-03-05"),
      ("9999-03-02", ""),
      ("2030-03-02", ""),
    )

    add_by_form(tab, "Nowruz", first, last)
    expect tab.count(css(".holidays li")) == 0
    expect tab.texts(css(".field-error")) == ["That's over three years ahead. Check the year."]
    expect tab.attribute("First day", "aria-invalid") == "true"
    add_by_form(tab, "Nowruz", "2030-03-01", "2030-03-05")
    expect tab.texts(css(".holidays small")) == ["Fri, Mar 1, 2030 to Tue, Mar 5, 2030"]
  })
}

test "three years from February 29 is February 28, for both a holiday and time off" {
  play(() => {
    shop = open_workshop()
    wait(24h * 365, jumps: 1)
    desk = signed_in("dara")
    expect desk.send(Server.board.overview()).today == date("2028-02-29")
    (last_allowed, too_late) = (date("2031-02-28"), date("2031-03-01"))
    leave = SpellDetails { reason: "Leave", first: last_allowed, last: none }
    desk.send(Server.working_days.add_holiday("Nowruz", last_allowed, none))
    _ = desk.send(Server.time_off.add(shop.walnut, leave, []))

    refusal = "That's over three years ahead. Check the year."
    expect desk.send(Server.working_days.add_holiday("Nowruz", too_late, none)) fails e
      and e.message == refusal
    expect desk.send(
      Server.time_off.add(shop.walnut, SpellDetails { ..leave, first: too_late }, [])
    ) fails e and e.message == refusal
    expect desk.send(Server.working_days.get()).holidays.map(it => it.first) == [last_allowed]
    expect desk.send(Server.loom_log.one(shop.walnut)).time_off.map(it => it.days.first)
      == [last_allowed]
  })
}

test "a saved holiday that's over three years ahead stays listed, and can be removed" {
  play(() => {
    admin = signed_in("admin")
    admin.send(Server.working_days.add_holiday("Nowruz", date("2030-03-01"), none))

    // It's still February 28 there.
    start(["TZ=HST10"])
    tab = admin.open_tab("/workshop")
    expect tab.texts(css(".holidays small")) == ["Fri, Mar 1, 2030"]
    tab.click("Remove Nowruz")
    expect tab.count(css(".holidays li")) == 0
  })
}
