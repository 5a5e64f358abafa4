// Carpets that are already part woven when the desk enters them.
import calls { CallErrorKind, ExportCall, Seen }
import tasks
import server/scenarios { kill, start, wait }
import ../share/measures { RowsAlreadyWoven }
import ./calendar { march }
import ./helpers { Workshop, carpet_of, logging, open_with_weavers, placing }
import ./main { play }
import ./orders { Canceling }
import ./progress { Progress }
import ./time_off { give_off }
import ./board
import ./estimates
import ./loom_log
import ./order_book

with scenarios

fn april(day: Int) -> Date { march(31).plus_days(day) else panic("it's in the calendar") }

// Each offer's loom, working days and date.
fn offers(shop: Workshop, carpet: Carpet, woven: RowsAlreadyWoven) -> List<(Text, Int, Date)> {
  choices = shop.desk.send(Server.estimates.for_carpet(carpet, woven))
  choices.offers.map(it => (copy it.loom_name, it.working_days, it.estimate.finish))
}

// Heriz has 1,000 rows of 400 knots, and is on Walnut.
fn place_heriz(shop: Workshop, woven: RowsAlreadyWoven = 600) -> ignorable Int {
  offer = shop.offer(shop.walnut, carpet_of(200, 400, 1_000), woven: woven)
  shop.desk.send(placing(offer, "Heriz", march(31)))
}

fn shown(shop: Workshop, number: Int) -> Progress {
  shop.desk.send(Server.order_book.one(number)).order
}

fn tied_lately(shop: Workshop) -> Int { shop.desk.send(Server.board.overview()).knots_in_last_week }

test "the offers go by the rows that are left" {
  play(() => {
    (shop, _, _) = open_with_weavers()
    carpet = carpet_of(100, 400, 300)
    expect offers(shop, carpet, 200) == [("Walnut", 5, march(8)), ("Poplar", 8, march(11))]
    expect shop.offer(shop.walnut, carpet, woven: 200).suggested_promise == march(10)
    expect offers(shop, carpet, 0) == [("Walnut", 15, march(22)), ("Poplar", 24, april(2))]
  })
}

test "a part-woven carpet keeps its size, and has an empty log, even after a restart" {
  play(() => {
    (shop, _, _) = open_with_weavers()
    place_heriz(shop)
    if each(false, true) {
      kill()
      start([])
    }

    page = shop.desk.send(Server.order_book.one(101))
    expect (page.order.carpet.rows, page.order.rows_done) == (1_000, 600)
    expect (page.order.knots_left, page.order.finish) == (160_000, some(march(29)))
    expect page.log == [] and tied_lately(shop) == 0
    loom = shop.desk.send(Server.loom_log.one(shop.walnut))
    expect loom.lines == [] and loom.days.all(day => day.knots == 0)
    expect offers(shop, carpet_of(200, 400, 100), 0) == [("Walnut", 25, april(5))]
  })
}

test "only the rows that are logged set the pace, and count as tied" {
  play(() => {
    (shop, wes, _) = open_with_weavers()
    place_heriz(shop)
    for day in 1..=3 {
      if day > 1 { wait(24h) }
      wes.send(logging(101, march(day), 25))
    }

    loom = wes.send(Server.loom_log.one(shop.walnut))
    expect (loom.loom.pace, tied_lately(shop)) == (10_000, 30_000)
    expect loom.days.map(day => day.knots)[10..] == [0, 10_000, 10_000, 10_000]
    expect (shown(shop, 101).rows_done, shown(shop, 101).finish) == (675, some(march(22)))
  })
}

test "taking back a day leaves the rows that a carpet came with" {
  play(() => {
    (shop, wes, _) = open_with_weavers()
    place_heriz(shop)
    wes.send(logging(101, march(1), 20))
    expect (shown(shop, 101).rows_done, shown(shop, 101).finish) == (620, some(march(26)))
    wes.send(logging(101, march(1), 0, was: 20))
    expect (shown(shop, 101).rows_done, shown(shop, 101).finish) == (600, some(march(29)))
  })
}

test "a carpet is finished when its log and the rows that it came with add up to its size" {
  play(() => {
    (shop, wes, _) = open_with_weavers()
    offer = shop.offer(shop.walnut, carpet_of(200, 400, 100), woven: 99)
    expect shown(shop, shop.desk.send(placing(offer, "Heriz"))).finish == march(2)
    expect wes.send(logging(101, march(1), 2)) fails e
      and e.message == "The carpet has only 1 row left to log."
    wes.send(logging(101, march(1), 1))
    expect shown(shop, 101).stage is :finished and shown(shop, 101).finish == march(1)
    expect tied_lately(shop) == 400
  })
}

// The call as it would be sent with another figure, which its types may not allow.
fn with_figure<T: Owned>(call: ExportCall<T>, name: Str, figure: Str) -> ExportCall<T> {
  expect call.body.contains("\"{name}\":99")
  ExportCall { ..call, body: call.body.replace("\"{name}\":99", "\"{name}\":{figure}") }
}

test "the server refuses any figure but a whole number that's smaller than the number of rows" {
  play(() => {
    (shop, _, _) = open_with_weavers()
    (carpet, figure) = (carpet_of(200, 400, 100), each("100", "101", "-1", "1.5", "50000"))

    // No page of this release can send a fraction, so Stet takes one for an older page's call.
    kind: CallErrorKind = if figure == "1.5" { :unreachable } else { :invalid }
    asking = Server.estimates.for_carpet(carpet, 99)
    expect shop.desk.send(with_figure(asking, "woven", figure)) fails e and e.kind == kind
    press = placing(shop.offer(shop.walnut, carpet, woven: 99), "Heriz")
    expect shop.desk.send(with_figure(press, "rows_came_with", figure)) fails e and e.kind == kind
    expect shop.order_numbers() == []
    expect shop.desk.send(with_figure(press, "rows_came_with", "98")) == 101
  })
}

test "the rows that are left skip the loom's time off" {
  play(() => {
    (shop, _, _) = open_with_weavers()
    give_off(shop, 3, 5)
    offer = shop.offer(shop.walnut, carpet_of(200, 400, 1_000), woven: 900)
    expect (offer.working_days, offer.days_off) == (8, 3)
    expect (offer.estimate.finish, offer.suggested_promise) == (march(11), march(15))
  })
}

test "the limit of 2,500 working days goes by the rows that are left" {
  play(() => {
    (shop, _, _) = open_with_weavers()
    carpet = carpet_of(200, 20_000, 2_000)
    expect offers(shop, carpet, 999) == []
    offer = shop.offer(shop.walnut, carpet, woven: 1_000)
    expect offer.working_days == 2_500
    expect shown(shop, shop.desk.send(placing(offer, "Heriz"))).finish == offer.estimate.finish
  })
}

test "an estimate's day isn't honored with other rows already woven" {
  play(() => {
    (shop, _, _) = open_with_weavers()
    var offer = shop.offer(shop.walnut, carpet_of(200, 400, 1_000), woven: 600)
    offer.estimate.rows_came_with = 0
    expect shop.desk.send(placing(offer, "Heriz")) fails e and e.code == "changed_elsewhere"
  })
}

test "a part-woven carpet never moves, and no other moves on a part-woven carpet's estimate" {
  play(() => {
    (shop, _, _) = open_with_weavers()
    carpet = carpet_of(100, 400, 300)
    _ = shop.desk.send(placing(shop.offer(shop.walnut, carpet, woven: 200), "Heriz"))
    shop.place(shop.walnut, "Kilim", carpet)
    seen = Seen.of(shop.offer(shop.poplar, carpet, woven: 200).estimate)
    expect shop.desk.send(Server.orders.move_to(101, seen, shop.walnut)) fails e
      and e.message.starts_with("Weaving has begun")
    expect shop.desk.send(Server.orders.move_to(102, seen, shop.walnut)) fails e
      and e.message == "That estimate was for another carpet."
  })
}

test "behind another carpet, it waits its turn and leaves that one's log open" {
  play(() => {
    (shop, wes, _) = open_with_weavers()
    shop.place(shop.walnut, "Kilim", carpet_of(100, 400, 40))
    place_heriz(shop)
    expect (shown(shop, 101).finish, shown(shop, 102).finish) == (some(march(3)), some(march(31)))
    expect wes.send(logging(102, march(1), 1)) fails e and e.message.starts_with("Kilim is ahead")
    wes.send(logging(101, march(1), 40))
    wes.send(logging(102, march(1), 1))
    expect wes.send(logging(101, march(1), 4, was: 40)) fails e
      and e.message.starts_with("Heriz has begun since")
    wes.send(logging(102, march(1), 0, was: 1))
    wes.send(logging(101, march(1), 4, was: 40))
  })
}

test "a mistyped figure is canceled and entered again" {
  play(() => {
    (shop, wes, _) = open_with_weavers()
    place_heriz(shop, woven: 900)
    shop.desk.send(Server.orders.cancel(Seen.of(Canceling { number: 101, rows_done: 900 })))
    expect shown(shop, place_heriz(shop)).finish == march(29)
    wes.send(logging(102, march(1), 20))
    expect (shown(shop, 101).rows_done, shown(shop, 102).rows_done) == (900, 620)
  })
}

test "if two figures for one carpet are placed at once, just one is saved, with its own date" {
  play(() => {
    (shop, _, _) = open_with_weavers()
    carpet = carpet_of(200, 400, 1_000)
    both = [
      shop.offer(shop.walnut, carpet, woven: 600),
      shop.offer(shop.walnut, carpet, woven: 900),
    ]
    presses = both.map(offer => placing(offer, "Heriz"))
    simulate(only: [], () => {
      replies = tasks.map_index(2, i => shop.desk.post_call(presses[i]))
      expect replies.count(reply => reply.status() == 200) == 1
      expect [(600, some(march(29))), (900, march(8))].has(
        (shown(shop, 101).rows_done, shown(shop, 101).finish)
      )
    })
  })
}
