import tasks
import test_tabs { BrowserTab, css }
import server/scenarios { becomes_true, kill, start, wait }
import ./account { signed_in }
import ./helpers {
  Workshop, carpet_of, date, estimate, give_off, in_march, logging, march, open_with_weavers,
  open_workshop, placing, surgery,
}
import ./looms { LoomDetails }
import ./main { play }
import ./people { invited }
import ./progress { LoomStatus }
import ./board
import ./loom_log
import ./working_days
import ./orders
import ./estimates

with scenarios, test_tabs

fn spells(shop: Workshop) -> List<ListedSpell> {
  shop.desk.send(Server.loom_log.one(shop.walnut)).time_off
}

test "after a restart the desk sees the reason, and weavers see only the dates and change nothing" {
  play(() => {
    (shop, wes, yara) = open_with_weavers()
    id = give_off(shop, 3, 12)
    kill()
    start([])
    saved = ListedSpell { id, days: in_march(3, 12), details: surgery(3, 12) }
    for weaver in [wes, yara] {
      expect weaver.send(Server.loom_log.one(shop.walnut)).time_off
        == [ListedSpell { ..saved, details: none }]
      expect weaver.send(Server.time_off.add(shop.walnut, surgery(15, 16), [])) fails e
        and e.kind is :forbidden
      change = Edit.of(surgery(3, 12), surgery(3, 5))
      expect weaver.send(Server.time_off.update(shop.walnut, id, change, [])) fails e
        and e.kind is :forbidden
      expect weaver.send(
        Server.time_off.remove(shop.walnut, id, Seen.of(surgery(3, 12)), [])
      ) fails e and e.kind is :forbidden
    }

    expect spells(shop) == [saved]
    expect signed_in("admin").send(Server.loom_log.one(shop.walnut)).time_off == [saved]
    expect shop.desk.send(Server.loom_log.one(shop.poplar)).time_off == []
  })
}

// Each has a first day, a last, and the words of its refusal if it's refused.
const limits: List<(Text, Text, Text?)> = [
  ("2027-03-05", "2027-03-04", "before the first day"),
  ("2027-03-02", "2028-03-02", "over a year"),
  ("2027-03-02", "2028-03-01", none),
  ("2027-01-29", "", "over a month ago"),
  ("2027-01-30", "", none),
  ("2031-03-03", "", "over three years ahead"),
  ("2030-03-02", "", "over three years ahead"),
  ("2030-03-01", "2031-03-01", none),
]

test "a spell has a holiday's limits and begins within three years, whether it's added or changed" {
  play(() => {
    shop = open_workshop()
    for (first, last, refusal) in limits {
      typed = SpellDetails { reason: "Leave", first: date(first), last: Date.parse(last) }
      adding = Server.time_off.add(shop.walnut, typed, [])
      changing =
        Server.time_off.update(shop.walnut, give_off(shop, 3, 4), Edit.of(surgery(3, 4), typed), [])
      if refusal is some(words) {
        expect shop.desk.send(adding) fails e and e.message.contains(words)
        expect shop.desk.send(changing) fails e and e.message.contains(words)
      } else {
        _ = shop.desk.send(adding)
        expect shop.desk.send(changing) == typed
      }

      expect spells(shop).count(it => it.details == typed) == if refusal is none { 2 } else { 0 }
    }
  })
}

test "spells are listed soonest first, until 30 days after they end" {
  play(() => {
    shop = open_workshop()
    give_off(shop, 8, 8)
    typed = SpellDetails { reason: "Leave", first: date("2027-01-04"), last: date("2027-01-30") }
    _ = shop.desk.send(Server.time_off.add(shop.walnut, typed, []))
    expect spells(shop).map(it => copy it.details) == [some(typed), surgery(8, 8)]
    wait(24h)
    expect spells(shop).map(it => it.days) == [in_march(8, 8)]
  })
}

test "a spell is changed or removed only as the desk saw it, and only on its own loom" {
  play(() => {
    shop = open_workshop()
    (id, change) = (give_off(shop, 3, 4), Edit.of(surgery(3, 4), surgery(3, 5)))
    expect shop.desk.send(Server.time_off.add("unknown", surgery(3, 4), [])) fails e
      and e.kind is :not_found
    expect shop.desk.send(Server.time_off.update(shop.poplar, id, change, [])) fails e
      and e.kind is :not_found

    _ = shop.desk.send(Server.time_off.update(shop.walnut, id, change, []))
    expect shop.desk.send(Server.time_off.update(shop.walnut, id, change, [])) fails e
      and e.code == "changed_elsewhere"
    expect shop.desk.send(
      Server.time_off.remove(shop.walnut, id, Seen.of(surgery(3, 4)), [])
    ) fails e and e.code == "changed_elsewhere"

    shop.desk.send(Server.time_off.remove(shop.walnut, id, Seen.of(surgery(3, 5)), []))
    expect shop.desk.send(Server.time_off.update(shop.walnut, id, change, [])) fails e
      and e.kind is :not_found
    expect spells(shop) == []
  })
}

// ## What it does to the dates

fn walnut(shop: Workshop) -> LoomStatus { shop.desk.send(Server.board.overview()).looms[0] }

test "an offer skips its loom's time off, and counts the workshop's working days" {
  play(() => {
    (shop, _, _) = open_with_weavers()
    id = give_off(shop, 3, 12)
    expect shop.offers(carpet_of(100, 400, 100))
      == [("Poplar", 8, 0, march(11)), ("Walnut", 13, 8, march(18))]
    expect shop.offer(shop.walnut, carpet_of(100, 400, 100)).suggested_promise == march(22)
    shop.desk.send(Server.time_off.remove(shop.walnut, id, Seen.of(surgery(3, 12)), []))
    expect shop.offers(carpet_of(100, 400, 100))
      == [("Walnut", 5, 0, march(8)), ("Poplar", 8, 0, march(11))]
  })
}

test "a day counts once, whatever spells and holidays it's in" {
  play(() => {
    (shop, _, _) = open_with_weavers()
    give_off(shop, 3, 5)
    give_off(shop, 5, 8)
    shop.desk.send(Server.working_days.add_holiday("A wedding", march(4), none))
    expect shop.offers(carpet_of(100, 400, 100))
      == [("Poplar", 8, 0, march(12)), ("Walnut", 8, 3, march(12))]
  })
}

test "an estimate stays good unless the time off changes its finishing day" {
  play(() => {
    (shop, _, _) = open_with_weavers()
    seen = shop.offer(shop.walnut, carpet_of(100, 400, 100))
    expect seen.estimate.finish == march(8)
    if each(false, true) {
      give_off(shop, 9, 12)
      expect shop.offers(carpet_of(100, 400, 100))[0] == ("Walnut", 5, 0, march(8))
      expect shop.offer(shop.walnut, carpet_of(100, 400, 100)).suggested_promise == march(16)
      expect shop.desk.send(placing(seen, "Kilim")) == 101
    } else {
      give_off(shop, 8, 12)
      expect shop.desk.send(placing(seen, "Kilim")) fails e and e.code == "changed_elsewhere"
      expect shop.offers(carpet_of(100, 400, 100))[1] == ("Walnut", 10, 5, march(15))
    }
  })
}

test "the suggested promise spares a tenth of the days that the loom works, and not of the wait" {
  play(() => {
    shop = open_workshop()
    give_off(shop, 2, 29)
    offer = shop.offer(shop.walnut, carpet_of(100, 400, 420))
    expect (offer.working_days, offer.days_off) == (41, 20)
    expect (offer.estimate.finish, offer.suggested_promise)
      == (date("2027-04-27"), date("2027-04-30"))
  })
}

test "time off counts toward the wait, the days until a loom is free, and the limit of 2,500" {
  play(() => {
    shop = open_workshop()
    fixed = LoomDetails { name: "Walnut", width: 300, starting_pace: 8_000 }
    _ = shop.desk.send(Server.looms.update(shop.walnut, Edit.of(fixed, LoomDetails {
      ..fixed,
      fixed_pace: 400,
    })))

    give_off(shop, 3, 12)
    shop.place(shop.walnut, "Mat", carpet_of(100, 400, 2), march(31))
    expect walnut(shop).working_days == 10
    expect shop.offer(shop.walnut, carpet_of(100, 400, 1)).days_waiting == 10
    expect shop.offers(carpet_of(100, 400, 2_490))[1] == ("Walnut", 2_500, 8, date("2036-09-29"))
    expect shop.offers(carpet_of(100, 400, 2_491)).map(it => copy it.0) == ["Poplar"]
  })
}

test "a loom isn't stopped by its time off, does no work on a day of it, and can still log one" {
  play(() => {
    (shop, wes, _) = open_with_weavers()
    shop.place(shop.walnut, "Heriz", carpet_of(200, 400, 20), march(4))
    wait(24h * 9)
    expect shop.offer(shop.walnut, carpet_of(1, 1, 1)).is_stopped and walnut(shop).queue[0].is_late
    give_off(shop, 4, 10)
    expect (walnut(shop).days_unlogged, walnut(shop).queue[0].finish) == (2, march(11))
    expect shop.offers(carpet_of(100, 400, 200))
      == [("Walnut", 11, 0, march(25)), ("Poplar", 16, 0, date("2027-04-01"))]
    wes.send(logging(101, march(10), 20))
    expect walnut(shop).queue == []
  })
}

// ## Promises at risk

// The number, the promise and the date of each carpet on Walnut, and whether it's late.
fn dates(shop: Workshop) -> List<(Int, Date, Date?, Bool)> {
  walnut(shop).queue.map(it => (it.number, it.promised, it.finish, it.is_late))
}

fn heriz(finish: Date) -> AtRisk {
  AtRisk { number: 101, name: "Heriz", promised: march(10), finish }
}

test "time off that makes a carpet late is saved only with just that carpet and date confirmed" {
  play(() => {
    (shop, _, _) = open_with_weavers()
    shop.place(shop.walnut, "Heriz", carpet_of(200, 400, 100), march(10))
    shop.place(shop.walnut, "Kilim", carpet_of(100, 400, 100), march(31))
    id = give_off(shop, 3, 4)
    before = dates(shop)
    expect before[0] == (101, march(10), march(10), false)
    listed = shop.desk.send(Server.time_off.at_risk(shop.walnut, id, march(3), march(5)))
    expect listed == [heriz(march(11))]

    change = Edit.of(surgery(3, 4), surgery(3, 5))
    kilim = AtRisk { number: 102, name: "Kilim", promised: march(31), finish: march(18) }
    wrong_lists: List<List<AtRisk>> = [
      [],
      [heriz(march(12))],
      [AtRisk { ..heriz(march(11)), promised: march(9) }],
      [heriz(march(11)), kilim],
    ]
    for wrong in wrong_lists {
      expect shop.desk.send(Server.time_off.update(shop.walnut, id, change, wrong)) fails e
        and e.code == needs_risks_confirmed
      expect dates(shop) == before and spells(shop)[0].days == in_march(3, 4)
    }

    _ = shop.desk.send(Server.time_off.update(shop.walnut, id, change, listed))
    expect dates(shop) == [(101, march(10), march(11), true), (102, march(31), march(18), false)]

    // Heriz is late already, so making it later asks nothing.
    give_off(shop, 8, 8)
  })
}

test "a confirmation is refused once another carpet would be late too" {
  play(() => {
    (shop, _, _) = open_with_weavers()
    shop.place(shop.walnut, "Heriz", carpet_of(200, 400, 100), march(10))
    asking = Server.time_off.at_risk(shop.walnut, none, march(3), march(5))
    shown = shop.desk.send(asking)
    expect shown == [heriz(march(11))]
    shop.place(shop.walnut, "Gabbeh", carpet_of(100, 400, 20), march(11))
    expect shop.desk.send(Server.time_off.add(shop.walnut, surgery(3, 5), shown)) fails e
      and e.code == needs_risks_confirmed
    expect spells(shop) == []
    gabbeh = AtRisk { number: 102, name: "Gabbeh", promised: march(11), finish: march(12) }
    expect shop.desk.send(asking) == [heriz(march(11)), gabbeh]
  })
}

test "of three days off that are entered at once, only the two that a promise can spare are saved" {
  play(() => {
    shop = open_workshop()
    shop.place(shop.walnut, "Heriz", carpet_of(200, 400, 100), march(10))
    clerks = ["ed", "flo", "gus"].map(name => invited(name, :desk).0)
    presses = [3, 4, 5].map(day => Server.time_off.add(shop.walnut, surgery(day, day), []))
    simulate(only: [], () => {
      replies = tasks.map_index(clerks.size, i => clerks[i].post_call(presses[i]))
      expect replies.count(reply => reply.status() == 200) == 2
      expect spells(shop).size == 2 and dates(shop) == [(101, march(10), march(10), false)]
    })
  })
}

test "a sick week isn't taken for slowness, and removing it needs a confirmation" {
  play(() => {
    (shop, wes, _) = open_with_weavers()
    (may_31, august_4) = (date("2027-05-31"), date("2027-08-04"))
    shop.place(shop.walnut, "Heriz", carpet_of(200, 400, 1_000), may_31)
    wait(24h * 10)
    for day in [1, 2, 3, 11] { wes.send(logging(101, march(day), 20)) }
    expect walnut(shop).pace == 3_555 and dates(shop) == [(101, may_31, august_4, true)]
    id = give_off(shop, 4, 10)
    expect walnut(shop).pace == 8_000 and dates(shop) == [(101, may_31, date("2027-05-14"), false)]

    seen = Seen.of(surgery(4, 10))
    expect shop.desk.send(Server.time_off.remove(shop.walnut, id, seen, [])) fails e
      and e.code == needs_risks_confirmed
    listed = shop.desk.send(Server.time_off.at_risk(shop.walnut, id, none, none))
    expect listed == [AtRisk { ..heriz(august_4), promised: may_31 }]
    if each(false, true) {
      shop.desk.send(Server.time_off.remove(shop.walnut, id, seen, listed))
      expect dates(shop) == [(101, may_31, august_4, true)]
    } else {
      // It still counts once it has left the list.
      wait(24h * 30, jumps: 1)
      page = signed_in("dara").send(Server.loom_log.one(shop.walnut))
      expect page.time_off == [] and page.loom.pace == 8_000
    }
  })
}

test "time off that turns a break into a pause slows the pace, so it needs a confirmation too" {
  play(() => {
    (shop, wes, _) = open_with_weavers()
    shop.place(shop.walnut, "Heriz", carpet_of(200, 400, 1_000), date("2027-05-31"))
    wait(24h * 14)
    for day in [2, 3, 4, 15] { wes.send(logging(101, march(day), 20)) }
    expect walnut(shop).pace == 8_000
    listed = shop.desk.send(Server.time_off.at_risk(shop.walnut, none, march(5), none))
    expect listed.map(it => it.finish) == [some(date("2027-08-06"))]
    _ = shop.desk.send(Server.time_off.add(shop.walnut, surgery(5, 5), listed))
    expect walnut(shop).pace == 3_555
  })
}

test "a carpet that time off would push past the limit is listed, with no date" {
  play(() => {
    shop = open_workshop()
    shop.place(shop.walnut, "Heriz", carpet_of(100, 400, 50_000), date("2037-01-01"))
    expect shop.desk.send(Server.time_off.at_risk(shop.walnut, none, march(3), none))
      == [AtRisk { number: 101, name: "Heriz", promised: date("2037-01-01"), finish: none }]
  })
}

test "a stopped loom's date counts against moving a carpet off it, until time off corrects that" {
  play(() => {
    shop = open_workshop()
    _ = shop.weaver("yara", shop.poplar)
    shop.place(shop.walnut, "Heriz", carpet_of(100, 400, 100), march(10))
    on_poplar = Seen.of(shop.offer(shop.poplar, carpet_of(100, 400, 100)).estimate)
    moving = Server.orders.move_to(101, on_poplar, shop.walnut)
    expect shop.desk.send(moving) fails e and e.message.contains("miss its promise")
    _ = shop.desk.send(Server.time_off.add(shop.walnut, surgery(3, 12), [heriz(march(18))]))
    shop.desk.send(moving)

    back = copy shop.desk.send(Server.estimates.for_move(101)).offers[0]
    expect (back.working_days, back.days_off, back.estimate.finish) == (13, 8, march(18))
  })
}

// ## On the page

test "an offer says how many of its working days the loom is off" {
  play(() => {
    (shop, _, _) = open_with_weavers()
    give_off(shop, 3, 12)
    tab = estimate(shop, "100", "400", "100")
    expect tab.texts(css(".offers h3, .offers .badge, .when > *")) == [
      "Poplar", "Soonest", "8 working days", "Ready Thu, Mar 11, 2027",
      "Walnut", "13 working days", "The loom is off for 8 of them", "Ready Thu, Mar 18, 2027",
    ]
    tab.click("Choose Walnut")
    expect tab.value("Promise it for") == "2027-03-22"
  })
}

test "a loom that's off today says so on the board, its own screen and its offers" {
  play(() => {
    (shop, wes, _) = open_with_weavers()
    shop.place(shop.walnut, "Heriz", carpet_of(200, 400, 20), march(4))
    wait(24h * 9)
    give_off(shop, 4, 10)
    floor = wes.open_tab("/")
    warnings: List<Text> = ["Off until Mar 10, 2027", "Nothing logged for 2 working days"]
    expect floor.texts(css(".badge")) == warnings
    expect floor.texts(css(".free")) == ["Free in 1 working day", "Free now"]
    floor.click("My loom")
    expect floor.texts(css("hgroup .badge")) == ["Off until Mar 10, 2027"]
    expect estimate(shop, "100", "400", "200").texts(css(".offers h3, .offers .badge"))
      == ["Walnut", "Soonest", warnings[0], warnings[1], "Poplar"]
  })
}

test "an idle loom isn't free while it's off, and is again the day after" {
  play(() => {
    (shop, wes, _) = open_with_weavers()
    give_off(shop, 1, 2)
    tab = wes.open_tab("/")
    expect tab.texts(css(".heading h2, .badge, .free"))
      == ["Walnut", "Off until Mar 2, 2027", "Poplar", "Free now"]
    expect tab.texts(css(".idle"))[0].ends_with("once it's back.")
    tab.close()
    wait(48h)
    expect wes.open_tab("/").texts(css(".badge, .free")) == ["Free now", "Free now"]
  })
}

fn add_by_form(tab: BrowserTab, first: Str, last: Str) {
  tab.click("Add time off")
  tab.type("Reason", "Surgery")
  tab.type("First day", first)
  tab.type("Last day, if later", last)
  tab.click("Save")
}

fn question(tab: BrowserTab) -> List<Text> { tab.texts(css(".at-risk strong, .at-risk small")) }

const heriz_is_late: List<Text> = [
  "Heriz, order 101",
  "Promised for Wed, Mar 10, 2027. Ready Thu, Mar 11, 2027.",
]

test "the desk adds, changes and removes time off, and a weaver's screen has only its dates" {
  play(() => {
    (shop, wes, _) = open_with_weavers()
    (tab, floor) = (shop.desk.open_tab("/workshop"), wes.open_tab("/looms/{shop.walnut}"))
    tab.click("Time off for Walnut")
    expect tab.is_visible("None is planned.")
    add_by_form(tab, "2031-03-03", "")
    expect tab.is_visible("That's over three years ahead. Check the year.")
    tab.type("First day", "2027-03-03")
    tab.click("Save")
    expect tab.texts(css(".time-off strong, .time-off small")) == ["Wed, Mar 3, 2027", "Surgery"]

    tab.click("Change Wed, Mar 3, 2027")
    tab.type("Last day, if later", "2027-03-12")
    tab.click("Save")
    days = "Wed, Mar 3, 2027 to Fri, Mar 12, 2027"
    expect becomes_true(15s, () => floor.texts(css(".time-off li")) == [copy days])
    expect not floor.screen().contains("Surgery") and not floor.is_visible("Add time off")

    tab.click("Remove {days}")
    expect spells(shop) == [] and tab.count(css("dialog")) == 0
    expect not tab.screen().contains("may not have been saved")
  })
}

test "the desk is shown the carpet that a change would make late, and can go back or go ahead" {
  play(() => {
    shop = open_workshop()
    shop.place(shop.walnut, "Heriz", carpet_of(200, 400, 100), march(10))
    shop.place(shop.walnut, "Kilim", carpet_of(100, 400, 100), march(31))
    tab = shop.desk.open_tab("/looms/{shop.walnut}")
    add_by_form(tab, "2027-03-03", "2027-03-04")
    tab.click("Change Wed, Mar 3, 2027 to Thu, Mar 4, 2027")
    tab.type("Last day, if later", "2027-03-05")
    tab.click("Save")
    expect question(tab) == heriz_is_late and tab.is_visible("This would make 1 carpet late")
    if each(false, true) { tab.click("Go back") } else { tab.press("escape") }
    expect spells(shop)[0].days == in_march(3, 4)
      and tab.value("Last day, if later") == "2027-03-05"

    tab.click("Save")
    tab.click("Go ahead anyway")
    expect tab.count(css("dialog")) == 0 and not tab.screen().contains("may not have been saved")
    expect tab.texts(css(".when > *"))
      == ["Ready Mar 11", "Late for Mar 10", "Ready Mar 18", "Promised Mar 31"]
  })
}

test "if the list changes before the desk confirms, they're shown the new one, unless it's empty" {
  play(() => {
    shop = open_workshop()
    shop.place(shop.walnut, "Heriz", carpet_of(200, 400, 100), march(10))
    tab = shop.desk.open_tab("/looms/{shop.walnut}")
    add_by_form(tab, "2027-03-03", "2027-03-05")
    if each(false, true) {
      // Either the page hears of the other order first, or the server gets the confirmation second.
      is_overtaken = each(false, true)
      if is_overtaken {
        tab.set_network(:late_request(2s), only: "/_calls/time_off/add")
        tab.click("Go ahead anyway")
      }

      shop.place(shop.walnut, "Gabbeh", carpet_of(100, 400, 20), march(11))
      wait(10s)
      tab.set_network(:ok)
      if not is_overtaken { tab.click("Go ahead anyway") }
      expect spells(shop) == [] and tab.has_text(css(".at-risk"), "this list has changed")
      expect question(tab)
        == heriz_is_late
          + ["Gabbeh, order 102", "Promised for Thu, Mar 11, 2027. Ready Fri, Mar 12, 2027."]
    } else {
      _ = shop.desk.send(Server.orders.set_promise(101, Edit.of(march(10), march(11))))
    }

    tab.click("Go ahead anyway")
    expect spells(shop).map(it => it.days) == [in_march(3, 5)] and tab.count(css("dialog")) == 0
    expect not tab.screen().contains("may not have been saved")
  })
}

test "confirmed time off is saved once, whatever the network does" {
  play(() => {
    shop = open_workshop()
    shop.place(shop.walnut, "Heriz", carpet_of(200, 400, 100), march(10))
    tab = shop.desk.open_tab("/looms/{shop.walnut}")
    add_by_form(tab, "2027-03-03", "2027-03-05")
    tab.set_network(
      each(:lost_request(1), :lost_reply(1), :repeat(5s)),
      only: "/_calls/time_off/add",
    )
    tab.click("Go ahead anyway")
    wait(45s)
    expect spells(shop).size == 1 and tab.count(css("dialog")) == 0
    expect not tab.screen().contains("may not have been saved")
  })
}

test "the page asks before a removal that would make a carpet late" {
  play(() => {
    (shop, wes, _) = open_with_weavers()
    shop.place(shop.walnut, "Heriz", carpet_of(200, 400, 1_000), date("2027-05-31"))
    wait(24h * 10)
    for day in [1, 2, 3, 11] { wes.send(logging(101, march(day), 20)) }
    give_off(shop, 4, 10)
    tab = shop.desk.open_tab("/looms/{shop.walnut}")
    tab.click("Remove Thu, Mar 4, 2027 to Wed, Mar 10, 2027")
    expect question(tab)
      == ["Heriz, order 101", "Promised for Mon, May 31, 2027. Ready Wed, Aug 4, 2027."]
    expect spells(shop).size == 1
    tab.click("Go ahead anyway")
    expect tab.texts(css(".when > *")) == ["Ready Aug 4", "Late for May 31"]
  })
}

test "a change that the desk confirms doesn't overwrite one that someone has made meanwhile" {
  play(() => {
    shop = open_workshop()
    shop.place(shop.walnut, "Heriz", carpet_of(200, 400, 100), march(10))
    id = give_off(shop, 3, 4)
    tab = shop.desk.open_tab("/looms/{shop.walnut}")
    tab.click("Change Wed, Mar 3, 2027 to Thu, Mar 4, 2027")
    tab.type("Last day, if later", "2027-03-05")
    tab.click("Save")
    repairs = SpellDetails { ..surgery(3, 4), reason: "Repairs" }
    _ = shop.desk.send(Server.time_off.update(shop.walnut, id, Edit.of(surgery(3, 4), repairs), []))
    wait(10s)
    tab.click("Go ahead anyway")
    expect spells(shop)[0].details == repairs and tab.value("Reason") == "Repairs"

    expect tab.has_text(css("dialog"), "This changed while you were editing.")
    tab.click("Save")
    tab.click("Go ahead anyway")
    expect spells(shop)[0].details == SpellDetails { ..repairs, last: march(5) }
  })
}
