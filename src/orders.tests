import calls { ExportCall }
import tasks
import test_tabs { css }
import server/scenarios { becomes_true, kill, start, wait }
import ../share/measures { Rows }
import ./helpers {
  Workshop, add_loom, canceling, carpet_of, commission_for, date, logging, march, new_form,
  open_with_weavers, open_workshop, placing, weaving,
}
import ./main { play }
import ./people { invited }
import ./order_book

with scenarios, test_tabs

test "an order joins the back of the queue, and the next estimate waits for it" {
  play(() => {
    shop = open_workshop()
    expect shop.place(shop.walnut, "Heriz", carpet_of(300, 400, 120)) == 101
    next = shop.offer(shop.walnut, carpet_of(100, 200, 100))
    expect (next.knots_ahead, next.days_waiting, next.working_days) == (48_000, 6, 9)
    expect (next.estimate.finish, next.suggested_promise) == (march(12), march(16))
  })
}

test "an order is refused if its own queue has changed, however little, but not if another has" {
  play(() => {
    shop = open_workshop()
    carpet = carpet_of(100, 200, 100)
    (on_walnut, on_poplar) = (shop.offer(shop.walnut, carpet), shop.offer(shop.poplar, carpet))
    shop.place(shop.walnut, "One knot", carpet_of(1, 1, 1))
    expect shop.offer(shop.walnut, carpet).estimate.finish == on_walnut.estimate.finish
    expect shop.desk.send(placing(on_walnut, "Late")) fails e
      and e.message.starts_with("Walnut's queue has changed")
    expect shop.desk.send(placing(on_poplar, "Fine")) == 102
  })
}

test "yesterday's estimate is refused, since its day has slipped" {
  play(() => {
    shop = open_workshop()
    offer = shop.offer(shop.walnut, carpet_of(100, 200, 100))
    wait(24h)
    expect shop.desk.send(placing(offer, "Heriz")) fails e and e.code == "changed_elsewhere"
  })
}

test "a forged estimate gets no carpet onto a narrow loom, and no earlier promise" {
  play(() => {
    shop = open_workshop()
    var wider = shop.offer(shop.poplar, carpet_of(150, 200, 100)), sooner = copy wider
    wider.estimate.carpet.width = 151
    expect shop.desk.send(placing(wider, "Wide")) fails e
      and e.message == "Poplar is 150 cm wide, and this carpet needs 151 cm."
    sooner.estimate.finish = march(2)
    expect shop.desk.send(placing(sooner, "Soon", march(2))) fails e
      and e.code == "changed_elsewhere"
  })
}

test "a promise can be for the estimated day, but not earlier, or years later" {
  play(() => {
    shop = open_workshop()
    offer = shop.offer(shop.poplar, carpet_of(150, 200, 100))
    expect shop.desk.send(placing(offer, "Soon", march(4))) fails e and e.field == "promised"
    mistyped = date("2072-03-09")
    expect shop.desk.send(placing(offer, "Soon", mistyped)) fails e
      and e.message.contains("Check the year")
    expect shop.desk.send(placing(offer, "Soon", march(5))) == 101
  })
}

test "of three people who take up the same estimate at once, exactly one succeeds" {
  play(() => {
    shop = open_workshop()
    clerks = ["ed", "flo", "gus"].map(name => invited(name, :desk).0)
    offer = shop.offer(shop.walnut, carpet_of(100, 200, 100))
    presses = clerks.map(_ => placing(offer, "Heriz"))
    simulate(only: [], () => {
      replies = tasks.map_index(clerks.size, i => clerks[i].post_call(presses[i]))
      expect replies.count(reply => reply.status() == 200) == 1
      expect shop.offer(shop.walnut, carpet_of(1, 1, 1)).carpets_ahead == 1
    })
  })
}

test "an order is placed once, even if the server crashes or its disk fails" {
  play(() => {
    shop = open_workshop()
    call = placing(shop.offer(shop.walnut, carpet_of(100, 200, 100)), "Heriz")
    same_press = shop.desk.with_header("idempotency-key", "first-order")
    _ = simulate(() => same_press.post_call(call))
    expect same_press.send(call) == 101
    kill()
    start([])
    expect shop.offer(shop.walnut, carpet_of(1, 1, 1)).carpets_ahead == 1
  })
}

test "a form that's sent to two looms at once places one order, and no other after a restart" {
  play(() => {
    (shop, form_id) = (open_workshop(), new_form())
    presses = [copy shop.walnut, copy shop.poplar].map(loom_id => {
      seen = Seen.of(shop.offer(loom_id, carpet_of(100, 200, 100)).estimate)
      Server.orders.place(form_id, seen, commission_for("Heriz"), march(30))
    })

    expect shop.desk.send(Server.orders.placed_by(form_id)) is none
    simulate(only: [], () => {
      replies = tasks.map_index(2, i => shop.desk.post_call(presses[i]))
      expect replies.count(reply => reply.status() == 200) == 1
    })

    kill()
    start([])
    for press in presses {
      expect shop.desk.send(press) fails e
        and e.message == "This form has already placed order 101."
    }

    expect shop.desk.send(Server.orders.placed_by(form_id))?.number == 101
    expect shop.order_numbers() == [101]
  })
}

// ## After it's been placed

// The call that moves Kilim, which is waiting on Walnut, to Poplar.
fn moving_kilim(shop: Workshop, checked_loom: Text? = none, number: Int = 102) -> ExportCall<()> {
  estimate = shop.offer(shop.poplar, carpet_of(100, 100, 100)).estimate
  Server.orders.move_to(number, Seen.of(estimate), checked_loom)
}

test "the desk moves a waiting carpet to the back of another queue" {
  play(() => {
    (shop, _) = weaving()
    _ = shop.weaver("yara", shop.poplar)
    shop.place(shop.poplar, "Runner", carpet_of(80, 100, 100))
    tab = shop.desk.open_tab("/orders/102")
    tab.click("Move to another loom")
    expect tab.is_visible(
      "On Walnut it's ready Thu, Mar 11, 2027. It's promised for Mon, Mar 15, 2027."
    )
    expect tab.texts(css(".offers h3")) == ["Poplar"] and tab.is_visible("Ready Fri, Mar 5, 2027")
    expect tab.is_visible("Soonest")
    tab.click("Move to Poplar")
    tab.click(confirmation)
    expect tab.address() == "/orders/102" and tab.is_visible("Poplar, behind 1 carpet")
    tab.click("Board")
    expect tab.texts(css(".what a")) == ["Heriz", "Runner", "Kilim"]
    expect tab.texts(css(".when strong")) == ["Ready Mar 9", "Ready Mar 3", "Ready Mar 5"]
  })
}

test "a stopped loom is listed last for a move, and can still be chosen" {
  play(() => {
    (shop, _, _) = open_with_weavers()
    _ = add_loom(shop.desk, "Willow", 100, 20_000)
    shop.place(shop.walnut, "Heriz", carpet_of(300, 400, 120))
    shop.place(shop.walnut, "Kilim", carpet_of(100, 100, 100))
    tab = shop.desk.open_tab("/orders/102/move")
    expect tab.texts(css(".offers h3, .offers .badge"))
      == ["Poplar", "Soonest", "Willow", "No weaver"]
    expect tab.texts(css(".when strong")) == ["2 working days", "1 working day"]
    tab.click("Move to Willow")
    tab.click(confirmation)
    expect loom_of(shop, 102) == "Willow"
  })
}

test "a carpet that has begun can't move, even if its rows are taken back" {
  play(() => {
    (shop, wes) = weaving()
    (tab, call) = (shop.desk.open_tab("/orders/102/move"), moving_kilim(shop, shop.walnut))
    wes.send(logging(101, march(1), 120))
    wes.send(logging(102, march(1), 1))
    wes.send(logging(102, march(1), 0, was: 1))
    expect shop.desk.send(call) fails e and e.message.starts_with("Weaving has begun")
    expect becomes_true(
      15s,
      () => tab.is_visible("Weaving has begun, so this carpet stays on Walnut."),
    )
    tab.click("Back to the order")
    expect not tab.is_visible("Move to another loom")
  })
}

test "the desk is told to check the loom before moving a carpet, wherever it is in its queue" {
  play(() => {
    tab = weaving().0.desk.open_tab("/orders/{each(101, 102)}/move")
    expect tab.has_text(css("main"), "Check Walnut before you move it.")
  })
}

const confirmation = "I've checked that weaving hasn't begun"

fn loom_of(shop: Workshop, number: Int) -> Text {
  shop.desk.send(Server.order_book.one(number)).loom_name
}

test "a carpet moves only once the desk has confirmed, for the loom that it's on" {
  play(() => {
    (shop, _, _) = open_with_weavers()
    offer = shop.offer(shop.walnut, carpet_of(100, 100, 100))
    expect shop.desk.send(placing(offer, "Kilim", march(5))) == 101
    wait(24h)
    for checked_loom in [none, some(copy shop.poplar)] {
      expect shop.desk.send(moving_kilim(shop, checked_loom, number: 101)) fails e
        and e.code == needs_loom_checked
    }

    tab = shop.desk.open_tab("/orders/101/move")
    tab.click("Move to Poplar")
    expect tab.is_visible("Check Walnut before you move Kilim")
    tab.click("Cancel")
    expect loom_of(shop, 101) == "Walnut"
    tab.click("Move to Poplar")
    tab.click(confirmation)
    expect tab.address() == "/orders/101" and tab.is_visible("Mar 4, 2027")
    expect loom_of(shop, 101) == "Poplar"
  })
}

test "a carpet behind another moves only once the desk has confirmed, since it may have begun too" {
  play(() => {
    (shop, wes, _) = open_with_weavers()
    (kilim, heriz_rows) = (carpet_of(100, 400, 15), Rows(each(5, 1_000)))
    shop.place(shop.walnut, "Heriz", carpet_of(100, 400, heriz_rows))
    offer = shop.offer(shop.walnut, kilim)
    expect shop.desk.send(placing(offer, "Kilim", max(march(10), offer.estimate.finish))) == 102
    wait(24h)
    seen = Seen.of(shop.offer(shop.poplar, kilim).estimate)
    for checked_loom in [none, some(copy shop.poplar)] {
      expect shop.desk.send(Server.orders.move_to(102, seen, checked_loom)) fails e
        and e.code == needs_loom_checked
    }

    tab = shop.desk.open_tab("/orders/102/move")
    tab.click("Move to Poplar")
    expect tab.is_visible("Check Walnut before you move Kilim")
    if each(false, true) {
      tab.click(confirmation)
      expect tab.address() == "/orders/102" and tab.is_visible("Mar 4, 2027")
      expect loom_of(shop, 102) == "Poplar"
    } else {
      tab.click("Cancel")
      expect loom_of(shop, 102) == "Walnut"
      wes.send(logging(101, march(2), heriz_rows))
      wes.send(logging(102, march(2), 15))
    }
  })
}

test "confirming never frees a carpet whose row was logged and taken back" {
  play(() => {
    (shop, wes, _) = open_with_weavers()
    offer = shop.offer(shop.walnut, carpet_of(100, 100, 100))
    expect shop.desk.send(placing(offer, "Kilim", march(5))) == 101
    wait(24h)
    wes.send(logging(101, march(2), 1))
    wes.send(logging(101, march(2), 0, was: 1))
    for checked_loom in [none, some(copy shop.walnut)] {
      expect shop.desk.send(moving_kilim(shop, checked_loom, number: 101)) fails e
        and e.message.starts_with("Weaving has begun")
    }
  })
}

test "a move is asked about just once, even if the carpet ahead is finished while it's on the way" {
  play(() => {
    (shop, wes, _) = open_with_weavers()
    shop.place(shop.walnut, "Heriz", carpet_of(200, 400, 40))
    shop.place(shop.walnut, "Kilim", carpet_of(100, 100, 100))
    (tab, call) = (shop.desk.open_tab("/orders/102/move"), moving_kilim(shop))
    tab.set_network(:late_request(1s))
    tab.click("Move to Poplar")
    wes.send(logging(101, march(1), 40))
    expect shop.desk.send(call) fails e and e.code == needs_loom_checked
    expect becomes_true(15s, () => tab.is_visible(confirmation))
    expect loom_of(shop, 102) == "Walnut"
    tab.click(confirmation)
    expect tab.address() == "/orders/102" and loom_of(shop, 102) == "Poplar"
  })
}

test "a confirmation moves nothing if the carpet or the estimate changed while the desk looked" {
  play(() => {
    (shop, wes, _) = open_with_weavers()
    (willow, kilim) = (add_loom(shop.desk, "Willow", 100, 9_000), carpet_of(100, 100, 100))
    shop.place(shop.walnut, "Kilim", kilim)
    tab = shop.desk.open_tab("/orders/101/move")
    tab.click("Move to Poplar")
    (change, refusal) = each(
      ("logged", "Weaving has begun"),
      ("moved", "may have begun and not been logged yet."),
      ("placed", "Poplar's queue has changed"),
    )

    match change {
      "logged" => wes.send(logging(101, march(1), 1))
      "moved" => {
        seen = Seen.of(shop.offer(willow, kilim).estimate)
        shop.desk.send(Server.orders.move_to(101, seen, shop.walnut))
      }
      else => shop.place(shop.poplar, "One knot", carpet_of(1, 1, 1))
    }

    // If the page hears of logged rows first, it takes its question back.
    has_heard = each(false, true)
    if has_heard { wait(15s) }
    if not (has_heard and change == "logged") { tab.click(confirmation) }
    expect tab.has_text(css(if change == "logged" { "body" } else { "#notices" }), refusal)
    expect not tab.is_visible(confirmation)
    expect loom_of(shop, 101) == if change == "moved" { "Willow" } else { "Walnut" }
  })
}

test "if a carpet is moved just as its first row is logged, only one of those happens" {
  play(() => {
    (shop, wes) = weaving()
    wes.send(logging(101, march(1), 120))
    attempts = [(copy shop.desk, moving_kilim(shop, shop.walnut)), (wes, logging(102, march(1), 1))]
    simulate(only: [], () => {
      replies = tasks.map_index(2, i => attempts[i].0.post_call(attempts[i].1))
      expect replies.count(reply => reply.status() == 200) == 1
      kilim = shop.desk.send(Server.order_book.one(102))
      expect (kilim.loom_name, kilim.order.rows_done) is ("Poplar", 0) | ("Walnut", 1)
    })
  })
}

test "a move is refused on an old estimate, or on one for a narrower carpet" {
  play(() => {
    (shop, _) = weaving()
    call = moving_kilim(shop)
    shop.place(shop.poplar, "One knot", carpet_of(1, 1, 1))
    expect shop.desk.send(call) fails e and e.message.starts_with("Poplar's queue has changed")
    narrower = Seen.of(shop.offer(shop.poplar, carpet_of(150, 400, 120)).estimate)
    expect shop.desk.send(Server.orders.move_to(101, narrower, shop.walnut)) fails e
      and e.message == "That estimate was for another carpet."
  })
}

test "a move can't break a promise, until the customer has agreed a later day" {
  play(() => {
    (shop, _) = weaving()
    _ = shop.weaver("yara", shop.poplar)
    shop.place(shop.poplar, "Runner", carpet_of(80, 100, 450))
    tab = shop.desk.open_tab("/orders/102/move")
    expect tab.is_visible("Ready Tue, Mar 16, 2027") and tab.is_visible("Late")
    expect not tab.is_visible("Soonest")
    tab.click("Move to Poplar")
    expect tab.has_text(css("body"), "It would miss its promise on that loom.")
    expect not tab.is_visible(confirmation)

    tab.click("Back to the order")
    tab.click("Change the promise")
    tab.type("Promise it for", "2027-03-10")
    tab.click("Save")
    expect tab.has_text(css("dialog"), "That's before the carpet can be finished.")
    tab.type("Promise it for", "2027-03-16")
    tab.click("Save")
    expect tab.is_visible("Tue, Mar 16, 2027 (at first, Mar 15, 2027)")
    shop.desk.send(moving_kilim(shop, shop.walnut))
  })
}

test "a carpet can move to a slower loom that finishes it on the very day of its promise" {
  play(() => {
    (shop, _) = weaving()
    shop.place(shop.poplar, "Runner", carpet_of(80, 100, 400))
    shop.desk.send(moving_kilim(shop, shop.walnut))
    moved = shop.desk.send(Server.order_book.one(102)).order
    expect (moved.finish, moved.promised) == (some(march(15)), march(15))
  })
}

test "a carpet that's already late can move to a loom where it's less late" {
  play(() => {
    (shop, _) = weaving()
    wait(24h * 14)
    shop.desk.send(moving_kilim(shop, shop.walnut))
    moved = shop.desk.send(Server.order_book.one(102)).order
    expect moved.is_late and moved.finish == march(17)
  })
}

test "a loom that has all but stopped takes no order and no new promise, but a carpet can leave it" {
  play(() => {
    (shop, wes) = weaving()
    shop.place(shop.walnut, "Isfahan", carpet_of(100, 2_000, 1_000))
    offer = shop.offer(shop.walnut, carpet_of(1, 1, 1))
    wait(48h)
    for day in 1..=3 { wes.send(logging(101, march(day), 1)) }
    expect shop.desk.send(placing(offer, "One knot")) fails e and e.message.contains("many years")

    promised = shop.desk.send(Server.order_book.one(103)).order.promised
    expect shop.desk.send(Server.orders.set_promise(103, Edit.of(promised, promised))) fails e
      and e.message.contains("no day that can be promised")
    elsewhere = shop.offer(shop.poplar, carpet_of(100, 2_000, 1_000)).estimate
    expect elsewhere.finish > promised
    shop.desk.send(Server.orders.move_to(103, Seen.of(elsewhere), shop.walnut))
  })
}

test "canceling frees the loom for the next carpet, and closes the order" {
  play(() => {
    (shop, wes) = weaving()
    wes.send(logging(101, march(1), 20))
    unaware = canceling(101)
    expect shop.desk.send(unaware) fails e and e.message.starts_with("Rows have just been logged")

    tab = shop.desk.open_tab("/orders/101")
    tab.click("More")
    tab.click("Cancel the order…")
    tab.click("Cancel the order")
    expect tab.is_visible("Canceled") and not tab.is_visible("Change the promise")
    expect wes.send(logging(101, march(1), 21, was: 20)) fails e and e.message.contains("canceled")
    expect shop.desk.send(Server.orders.set_promise(101, Edit.of(march(11), march(30)))) fails e
      and e.message.contains("canceled")

    wes.send(logging(102, march(1), 10))
    tab.click("Board")
    expect tab.texts(css(".stats dd")) == ["9,000", "9,000", "1", "0"]
  })
}

test "the move screen offers no loom that's too narrow, and none once the order is really canceled" {
  play(() => {
    (shop, _, _) = open_with_weavers()
    shop.place(shop.walnut, "Heriz", carpet_of(200, 400, 100))
    tab = shop.desk.open_tab("/orders/101/move")
    expect tab.is_visible("No other loom can take this carpet.")
    expect tab.texts(css(".ruled-out li")) == ["Poplar is too narrow, at 150 cm."]

    tab.click("Back to the order")
    for (answer, stage) in [("Keep it", "Waiting"), ("Cancel the order", "Canceled")] {
      tab.click("More")
      tab.click("Cancel the order…")
      tab.click(answer)
      expect tab.texts(css(".badge")) == [stage]
    }

    tab.visit("/orders/101/move")
    expect tab.is_visible("This order has been canceled.")
    expect tab.count(css(".offers, .ruled-out")) == 0
  })
}

test "the desk edits an order's details, which leaves estimates standing" {
  play(() => {
    (shop, wes) = weaving()
    offer = shop.offer(shop.walnut, carpet_of(100, 100, 100))
    tab = shop.desk.open_tab("/orders/101")
    tab.click("More")
    tab.click("Edit the details")
    tab.type("Customer", "Mr Okafor")
    tab.type("Notes for the weavers", "Ivory border")
    tab.click("Save")
    expect tab.is_visible("Mr Okafor · 555 0142")
    expect wes.open_tab("/looms/{shop.walnut}").is_visible("Ivory border")
    expect shop.desk.send(placing(offer, "Runner")) == 103

    outdated = Edit.of(commission_for("Heriz"), commission_for("Serapi"))
    expect shop.desk.send(Server.orders.update(101, outdated)) fails e
      and e.code == "changed_elsewhere"
  })
}

test "a weaver is offered none of that, and the server refuses it all" {
  play(() => {
    (shop, wes) = weaving()
    expect wes.open_tab("/orders/102").count(css("main header .row")) == 0
    expect shop.desk.open_tab("/orders/102").count(css("main header .row")) == 1
    replies = [
      wes.post_call(placing(shop.offer(shop.walnut, carpet_of(1, 1, 1)), "Mine")),
      wes.post_call(moving_kilim(shop)),
      wes.post_call(canceling(102)),
      wes.post_call(Server.orders.set_promise(102, Edit.of(march(15), march(30)))),
      wes.post_call(
        Server.orders.update(102, Edit.of(commission_for("Kilim"), commission_for("Rag")))
      ),
    ]
    expect replies.all(reply => reply.status() == 403)
  })
}
