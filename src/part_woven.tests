// Carpets that are already part woven when the desk enters them.
import calls { CallErrorKind, ExportCall, Seen }
import tasks
import test_tabs { css }
import server/scenarios { kill, start, wait }
import ./estimates { Estimate, Obstacle }
import ./helpers {
  Workshop, canceling, carpet_of, date, estimate, give_off, logging, march, open_with_weavers,
  placing,
}
import ./main { play }
import ./orders
import ./progress { Progress }
import ./board
import ./loom_log
import ./order_book

with scenarios

const heriz = carpet_of(200, 400, 1_000)
const kilim = carpet_of(100, 400, 100)

fn shown(shop: Workshop, number: Int) -> Progress {
  shop.desk.send(Server.order_book.one(number)).order
}

fn tied_lately(shop: Workshop) -> Int { shop.desk.send(Server.board.overview()).knots_in_last_week }

test "the offers go by the rows that are left" {
  play(() => {
    (shop, _, _) = open_with_weavers()
    carpet = carpet_of(100, 400, 300)
    expect shop.offers(carpet, rows_came_with: 200)
      == [("Walnut", 5, 0, march(8)), ("Poplar", 8, 0, march(11))]
    expect shop.offer(shop.walnut, carpet, rows_came_with: 200).suggested_promise == march(10)
    expect shop.offers(carpet)
      == [("Walnut", 15, 0, march(22)), ("Poplar", 24, 0, date("2027-04-02"))]
  })
}

test "a part-woven carpet keeps its size, and has an empty log, even after a restart" {
  play(() => {
    (shop, _, _) = open_with_weavers()
    shop.place(shop.walnut, "Heriz", heriz, march(31), rows_came_with: 600)
    if each(false, true) {
      kill()
      start([])
    }

    page = shop.desk.send(Server.order_book.one(101))
    expect (page.order.carpet.rows, page.order.rows_done) == (1_000, 600)
    expect (page.order.knots_left, page.order.finish) == (160_000, some(march(29)))
    expect page.log == [] and tied_lately(shop) == 0
    loom = shop.desk.send(Server.loom_log.one(shop.walnut))
    expect loom.lines == [] and loom.days.all(day => day.knots == 0)
    expect shop.offers(carpet_of(200, 400, 100)) == [("Walnut", 25, 0, date("2027-04-05"))]
  })
}

test "only the rows that are logged set the pace, and count as tied" {
  play(() => {
    (shop, wes, _) = open_with_weavers()
    shop.place(shop.walnut, "Heriz", heriz, march(31), rows_came_with: 600)
    for day in 1..=3 {
      if day > 1 { wait(24h) }
      wes.send(logging(101, march(day), 25))
    }

    loom = wes.send(Server.loom_log.one(shop.walnut))
    expect (loom.loom.pace, tied_lately(shop)) == (10_000, 30_000)
    expect loom.days.map(day => day.knots)[10..] == [0, 10_000, 10_000, 10_000]
    expect (shown(shop, 101).rows_done, shown(shop, 101).finish) == (675, some(march(22)))
  })
}

test "taking back a day leaves the rows that a carpet came with" {
  play(() => {
    (shop, wes, _) = open_with_weavers()
    shop.place(shop.walnut, "Heriz", heriz, march(31), rows_came_with: 600)
    wes.send(logging(101, march(1), 20))
    expect (shown(shop, 101).rows_done, shown(shop, 101).finish) == (620, some(march(26)))
    wes.send(logging(101, march(1), 0, was: 20))
    expect (shown(shop, 101).rows_done, shown(shop, 101).finish) == (600, some(march(29)))
  })
}

test "a carpet is finished when its log and the rows that it came with add up to its size" {
  play(() => {
    (shop, wes, _) = open_with_weavers()
    offer = shop.offer(shop.walnut, carpet_of(200, 400, 100), rows_came_with: 99)
    expect shown(shop, shop.desk.send(placing(offer, "Heriz"))).finish == march(2)
    expect wes.send(logging(101, march(1), 2)) fails e
      and e.message == "The carpet has only 1 row left to log."
    wes.send(logging(101, march(1), 1))
    expect shown(shop, 101).stage is :finished and shown(shop, 101).finish == march(1)
    expect tied_lately(shop) == 400
  })
}

// The call as it would be sent with another figure, which its types may not allow.
fn with_figure<T: Owned>(call: ExportCall<T>, name: Str, figure: Str) -> ExportCall<T> {
  expect call.body.contains("\"{name}\":99")
  ExportCall { ..call, body: call.body.replace("\"{name}\":99", "\"{name}\":{figure}") }
}

test "the server refuses any figure but a whole number that's smaller than the number of rows" {
  play(() => {
    (shop, _, _) = open_with_weavers()
    (carpet, figure) = (carpet_of(200, 400, 100), each("100", "101", "-1", "1.5", "50000"))

    // No page of this release can send a fraction, so Stet takes one for an older page's call.
    kind: CallErrorKind = if figure == "1.5" { :unreachable } else { :invalid }
    asking = Server.estimates.for_carpet(carpet, 99)
    expect shop.desk.send(with_figure(asking, "woven", figure)) fails e and e.kind == kind
    press = placing(shop.offer(shop.walnut, carpet, rows_came_with: 99), "Heriz")
    expect shop.desk.send(with_figure(press, "rows_came_with", figure)) fails e and e.kind == kind
    expect shop.order_numbers() == []
    expect shop.desk.send(with_figure(press, "rows_came_with", "98")) == 101
  })
}

test "the rows that are left skip the loom's time off" {
  play(() => {
    (shop, _, _) = open_with_weavers()
    give_off(shop, 3, 5)
    offer = shop.offer(shop.walnut, carpet_of(200, 400, 1_000), rows_came_with: 900)
    expect (offer.working_days, offer.days_off) == (8, 3)
    expect (offer.estimate.finish, offer.suggested_promise) == (march(11), march(15))
  })
}

test "the limit of 2,500 working days goes by the rows that are left" {
  play(() => {
    (shop, _, _) = open_with_weavers()
    carpet = carpet_of(200, 20_000, 2_000)
    expect shop.offers(carpet, rows_came_with: 999) == []
    offer = shop.offer(shop.walnut, carpet, rows_came_with: 1_000)
    expect offer.working_days == 2_500
    expect shown(shop, shop.desk.send(placing(offer, "Heriz"))).finish == offer.estimate.finish
  })
}

test "an estimate's day isn't honored with other rows already woven" {
  play(() => {
    (shop, _, _) = open_with_weavers()
    var offer = shop.offer(shop.walnut, carpet_of(200, 400, 1_000), rows_came_with: 600)
    offer.estimate.rows_came_with = 0
    expect shop.desk.send(placing(offer, "Heriz")) fails e and e.code == "changed_elsewhere"
  })
}

test "a part-woven carpet never moves, and no other moves on a part-woven carpet's estimate" {
  play(() => {
    (shop, _, _) = open_with_weavers()
    carpet = carpet_of(100, 400, 300)
    shop.place(shop.walnut, "Heriz", carpet, rows_came_with: 200)
    shop.place(shop.walnut, "Kilim", carpet)
    seen = Seen.of(shop.offer(shop.poplar, carpet, rows_came_with: 200).estimate)
    expect shop.desk.send(Server.orders.move_to(101, seen, shop.walnut)) fails e
      and e.message.starts_with("Weaving has begun")
    expect shop.desk.send(Server.orders.move_to(102, seen, shop.walnut)) fails e
      and e.message == "That estimate was for another carpet."
  })
}

test "it's neither offered nor placed on a loom that has carpets in its queue" {
  play(() => {
    (shop, _, _) = open_with_weavers()
    shop.place(shop.walnut, "Kilim", kilim, march(31))
    expect shop.offers(heriz, rows_came_with: 600) == []
    expect shop.offers(carpet_of(100, 400, 300), rows_came_with: 200)
      == [("Poplar", 8, 0, march(11))]

    // A new carpet of 400 rows is as much work, so this estimate is otherwise up to date.
    var forged = shop.offer(shop.walnut, carpet_of(200, 400, 400))
    forged.estimate = Estimate { ..forged.estimate, carpet: heriz, rows_came_with: 600 }
    expect shop.desk.send(placing(forged, "Heriz")) fails e
      and e.message.starts_with("Walnut has carpets in its queue")
    expect shop.order_numbers() == [101]
  })
}

test "a loom's queue is given as the reason only if nothing else rules the loom out" {
  play(() => {
    (shop, _, _) = open_with_weavers()
    for loom_id in [copy shop.walnut, copy shop.poplar] {
      shop.place(loom_id, "Mat", carpet_of(1, 1, 1))
    }

    (carpet, obstacles) = each(
      (carpet_of(200, 400, 1_000), [Obstacle.has_queue, :too_narrow]),
      (carpet_of(100, 20_000, 1_500), [Obstacle.has_queue, :too_far_off]),
    )

    ruled_out = shop.desk.send(Server.estimates.for_carpet(carpet, 600)).ruled_out
    expect ruled_out.sorted_by(it => -it.loom_width).map(it => it.obstacle) == obstacles
  })
}

test "if it's placed just as a new order is, on one empty loom, only one of them is saved" {
  play(() => {
    (shop, _, _) = open_with_weavers()
    carpet = carpet_of(200, 400, 1_000)
    presses = [
      placing(shop.offer(shop.walnut, carpet), "Kilim"),
      placing(shop.offer(shop.walnut, carpet, rows_came_with: 600), "Heriz"),
    ]
    simulate(only: [], () => {
      replies = tasks.map_index(2, i => shop.desk.post_call(presses[i]))
      expect replies.count(reply => reply.status() == 200) == 1 and shop.order_numbers() == [101]
    })
  })
}

test "once the waiting order has moved, it goes on its loom, and new orders join behind it" {
  play(() => {
    (shop, wes, _) = open_with_weavers()
    shop.place(shop.walnut, "Kilim", kilim, march(31))
    on_poplar = Seen.of(shop.offer(shop.poplar, kilim).estimate)
    shop.desk.send(Server.orders.move_to(101, on_poplar, shop.walnut))
    shop.place(shop.walnut, "Heriz", heriz, march(31), rows_came_with: 600)
    shop.place(shop.walnut, "Tabriz", carpet_of(200, 800, 300))
    expect (shown(shop, 102).finish, shown(shop, 103).finish)
      == (some(march(29)), some(date("2027-05-10")))
    wes.send(logging(102, march(1), 20))
    expect shown(shop, 102).rows_done == 620
  })
}

test "behind a carpet that a correction reopens, it waits its turn and leaves that one's log open" {
  play(() => {
    (shop, wes, _) = open_with_weavers()
    shop.place(shop.walnut, "Kilim", carpet_of(100, 400, 40))
    wes.send(logging(101, march(1), 40))
    shop.place(shop.walnut, "Heriz", heriz, march(31), rows_came_with: 600)
    wes.send(logging(101, march(1), 0, was: 40))
    expect (shown(shop, 101).finish, shown(shop, 102).finish) == (some(march(3)), some(march(31)))
    expect wes.send(logging(102, march(1), 1)) fails e and e.message.starts_with("Kilim is ahead")
    wes.send(logging(101, march(1), 40))
    wes.send(logging(102, march(1), 1))
    expect wes.send(logging(101, march(1), 4, was: 40)) fails e
      and e.message.starts_with("Heriz has begun since")
    wes.send(logging(102, march(1), 0, was: 1))
    wes.send(logging(101, march(1), 4, was: 40))
  })
}

test "a mistyped figure is canceled and entered again" {
  play(() => {
    (shop, wes, _) = open_with_weavers()
    shop.place(shop.walnut, "Heriz", heriz, march(31), rows_came_with: 900)
    shop.desk.send(canceling(101, rows_done: 900))
    shop.place(shop.walnut, "Heriz", heriz, march(31), rows_came_with: 600)
    expect shown(shop, 102).finish == march(29)
    wes.send(logging(102, march(1), 20))
    expect (shown(shop, 101).rows_done, shown(shop, 102).rows_done) == (900, 620)
  })
}

test "if two figures for one carpet are placed at once, just one is saved, with its own date" {
  play(() => {
    (shop, _, _) = open_with_weavers()
    carpet = carpet_of(200, 400, 1_000)
    both = [
      shop.offer(shop.walnut, carpet, rows_came_with: 600),
      shop.offer(shop.walnut, carpet, rows_came_with: 900),
    ]
    presses = both.map(offer => placing(offer, "Heriz"))
    simulate(only: [], () => {
      replies = tasks.map_index(2, i => shop.desk.post_call(presses[i]))
      expect replies.count(reply => reply.status() == 200) == 1
      expect [(600, some(march(29))), (900, march(8))].has(
        (shown(shop, 101).rows_done, shown(shop, 101).finish)
      )
    })
  })
}

// ## On the page

const box = "Rows already woven"

test "New order's offers follow the rows already woven, and a blank box is 0" with test_tabs {
  play(() => {
    (shop, _, _) = open_with_weavers()
    (tab, when) = (estimate(shop, "100", "400", "300"), css(".when strong, .when small"))
    as_new = tab.texts(when)
    expect as_new
      == ["15 working days", "Ready Mon, Mar 22, 2027", "24 working days", "Ready Fri, Apr 2, 2027"]

    tab.type(box, "200")
    expect tab.texts(when)
      == ["5 working days", "Ready Mon, Mar 8, 2027", "8 working days", "Ready Thu, Mar 11, 2027"]
    expect tab.texts(css(".figure")) == ["40,000 knots"]
    expect tab.is_visible("still to tie, of 120,000")
    expect tab.has_text(css("main"), "Choose the loom that this carpet is on.")
    tab.click("Choose Walnut")
    expect tab.value("Promise it for") == "2027-03-10"
    tab.type("Carpet", "Gabbeh")
    tab.click("Cancel")

    tab.type(box, each("", "0"))
    expect tab.texts(when) == as_new and tab.texts(css(".figure")) == ["120,000 knots"]
    expect not tab.has_text(css("main"), "Choose the loom")
    tab.click("Choose Walnut")
    expect (tab.value("Carpet"), tab.value("Promise it for")) == ("Gabbeh", "2027-03-24")
    tab.type("Customer", "Mr Lindqvist")
    tab.click("Place order")
    expect tab.is_visible("0 of 300 rows woven") and tab.is_visible("Waiting")
    expect not tab.has_text(css("main"), "came with")
  })
}

test "New order says which looms have a queue in the way, and calls no offer the soonest"
    with test_tabs {
  play(() => {
    (shop, _, _) = open_with_weavers()
    shop.place(shop.walnut, "Kilim", kilim, march(31))
    (tab, facts) =
      (estimate(shop, "200", "400", "1000"), css(".offers :is(h3, .badge, .when small)"))
    expect tab.texts(facts) == ["Walnut", "Soonest", "Ready Mon, May 17, 2027"]
    expect tab.count(css(".soonest, .offers .primary")) == 2

    tab.type(box, "600")
    expect tab.texts(facts) == [] and tab.is_visible("No loom can take this carpet.")
    expect tab.texts(css(".ruled-out li")).sorted()
      == ["Poplar is too narrow, at 150 cm.", "Walnut has carpets in its queue."]

    smaller = estimate(shop, "100", "400", "300")
    smaller.type(box, "200")
    expect smaller.texts(facts) == ["Poplar", "Ready Thu, Mar 11, 2027"]
    expect smaller.count(css(".soonest, .offers .primary")) == 0
  })
}

test "a figure that can't be right is refused at its box, and no loom is offered" with test_tabs {
  play(() => {
    (shop, _, _) = open_with_weavers()
    (figure, message) = each(
      ("100", "This has to be smaller than the number of rows."),
      ("101", "This has to be smaller than the number of rows."),
      ("-1", "Enter a whole number of rows, or leave this blank."),
      ("1.5", "Enter a whole number."),
    )

    tab = estimate(shop, "200", "400", "100")
    tab.type(box, figure)
    tab.press(each("tab", "enter"))
    expect tab.texts(css(".field-error")) == [message]
    expect tab.attribute(box, "aria-invalid") == "true"
    expect tab.count(css(".offers li")) == 0
    expect tab.is_visible("Correct the rows already woven, to see the looms.")

    tab.type(box, "99")
    expect tab.count(css(".field-error")) == 0 and tab.attribute(box, "aria-invalid") is none
    expect tab.texts(css(".when strong")) == ["1 working day"]
  })
}

test "the box's message follows the number of rows too" with test_tabs {
  play(() => {
    (shop, _, _) = open_with_weavers()
    tab = estimate(shop, "200", "400", "1000")
    tab.type(box, "600")
    tab.type("Number of rows", "600")
    expect tab.count(css(".field-error")) == 1 and tab.count(css(".offers li")) == 0
    tab.type("Number of rows", "601")
    expect tab.count(css(".field-error")) == 0 and tab.count(css(".offers li")) == 1
  })
}

test "every screen counts the rows that a carpet came with in its progress" with test_tabs {
  play(() => {
    (shop, wes, _) = open_with_weavers()
    tab = estimate(shop, "200", "400", "1000")
    tab.type(box, "600")
    tab.click("Choose Walnut")
    tab.type("Carpet", "Heriz")
    tab.type("Customer", "Mrs Okafor")
    tab.type("Promise it for", "2027-03-31")
    tab.click("Place order")
    expect tab.texts(css(".stats dd")) == [
      "160,000", "of 400,000", "60%", "600 of 1,000 rows woven",
      "Mar 29, 2027", "2 days before its promise",
    ]
    expect tab.is_visible("It came with 600 rows") and tab.is_visible("Weaving")
    expect not tab.is_visible("Rows woven") and not tab.is_visible("Move to another loom")
    tab.click("Orders")
    expect tab.is_visible("60%") and tab.is_visible("400,000")
    tab.click("Board")
    expect tab.texts(css(".stats dd")) == ["160,000", "0", "1", "0"]
    expect tab.is_visible("60% · 160,000 knots to go")

    floor = wes.open_tab("/looms/{shop.walnut}")
    expect floor.is_visible("600 of 1,000 rows woven · 400 knots a row")
    floor.type("Rows woven", "20")
    floor.click("Log rows")
    expect floor.is_visible("620 of 1,000 rows woven · 400 knots a row")
    floor.visit("/orders/101")
    expect floor.is_visible("It came with 600 rows") and floor.is_visible("62%")
  })
}
