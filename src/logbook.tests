import calls { Edit }
import tasks
import test_tabs { css }
import server/scenarios { TestClient, anonymous, start, wait }
import ./account { signed_in }
import ./helpers {
  Workshop, canceling, carpet_of, date, logging, march, open_with_weavers, placing, weaving,
}
import ./looms { LoomDetails }
import ./main { play }
import ./orders
import ./people { invited }
import ./board

with scenarios

fn knots_left(shop: Workshop) -> Int { shop.offer(shop.walnut, carpet_of(1, 1, 1)).knots_ahead }

test "rows become knots, and logging a day again replaces its figure" {
  play(() => {
    (shop, wes) = weaving()
    wes.send(logging(101, march(1), 20))
    expect knots_left(shop) == 50_000
    wes.send(logging(101, march(1), 15, was: 20))
    expect knots_left(shop) == 52_000
    wes.send(logging(101, march(1), 0, was: 15))
    expect knots_left(shop) == 58_000
  })
}

test "only a loom's own weavers can log it" {
  play(() => {
    (shop, _) = weaving()
    others = [
      shop.weaver("yara", shop.poplar),
      invited("zed").0,
      copy shop.desk,
      signed_in("admin"),
    ]
    for other in others {
      expect other.send(logging(101, march(1), 20)) fails e
        and e.message.starts_with("You can only log rows on your own loom")
    }

    expect anonymous().send(logging(101, march(1), 20)) fails e and e.kind is :signed_out
    expect knots_left(shop) == 58_000
  })
}

test "a day can't be in the future, before the order, or over two weeks ago" {
  play(() => {
    (_, wes) = weaving()
    expect wes.send(logging(101, march(2), 20)) fails e and e.message == "That day hasn't come yet."
    expect wes.send(logging(101, date("2027-02-28"), 20)) fails e
      and e.message.contains("wasn't on the loom yet")
    wait(24h * 14)
    expect wes.send(logging(101, march(1), 20)) fails e and e.message.contains("last two weeks")
    wes.send(logging(101, march(2), 20))
  })
}

test "a carpet takes no more rows than it has, and the next waits its turn" {
  play(() => {
    (shop, wes) = weaving()
    wes.send(logging(101, march(1), 100))
    wait(24h)
    expect wes.send(logging(101, march(2), 21)) fails e and e.message.contains("only 20 rows left")
    expect wes.send(logging(102, march(2), 5)) fails e and e.message.starts_with("Heriz is ahead")
    wes.send(logging(101, march(2), 20))
    wes.send(logging(102, march(2), 5))
    expect knots_left(shop) == 9_500
  })
}

test "a carpet can't be logged for a day before the one ahead of it left the loom" with test_tabs {
  play(() => {
    (shop, wes) = weaving()
    wait(24h * 3)
    for day in 1..=3 { wes.send(logging(101, march(day), 20)) }
    if each(false, true) {
      shop.desk.send(canceling(101, rows_done: 60))
    } else {
      wes.send(logging(101, march(3), 80, was: 20))
    }

    expect wes.send(logging(102, march(2), 100)) fails e
      and e.message == "Heriz was still on the loom after that day."
    expect wes.open_tab("/looms/{shop.walnut}").texts(css("option")) == ["Today", "Yesterday"]
    wes.send(logging(102, march(3), 100))
  })
}

test "a line that's dated tomorrow, since the zone has changed, doesn't hold up the next carpet" {
  play(() => {
    (_, wes) = weaving()
    wait(24h)
    wes.send(logging(101, march(2), 120))
    start(["TZ=HST10"])
    wes.send(logging(102, march(1), 5))
  })
}

test "a correction reopens a finished carpet, until the next one has rows" {
  play(() => {
    (shop, wes) = weaving()
    wes.send(logging(101, march(1), 120))
    wes.send(logging(101, march(1), 12, was: 120))
    expect knots_left(shop) == 53_200
    wes.send(logging(101, march(1), 120, was: 12))
    wes.send(logging(102, march(1), each(1, 100)))
    expect wes.send(logging(101, march(1), 12, was: 120)) fails e
      and e.message.starts_with("Kilim has begun since")
  })
}

test "a carpet that a slip finished is reopened once the next one's rows are taken back"
    with test_tabs {
  play(() => {
    (shop, wes, _) = open_with_weavers()
    shop.place(shop.walnut, "Heriz", carpet_of(200, 400, 40))
    shop.place(shop.walnut, "Kilim", carpet_of(100, 100, 100))
    wait(24h)
    wes.send(logging(101, march(2), 40))
    wes.send(logging(102, march(2), 1))
    expect wes.send(logging(101, march(2), 4, was: 40)) fails e
      and e.message.starts_with("Kilim has begun since")

    wes.send(logging(102, march(2), 0, was: 1))
    tab = wes.open_tab("/looms/{shop.walnut}")
    tab.click("Correct Heriz, Today")
    tab.type("The right number of rows", "4")
    tab.click("Save")
    expect tab.texts(css(".what a")) == ["Heriz", "Kilim"]
    expect tab.texts(css(".when strong")) == ["Ready Mar 4", "Ready Mar 8"]
    tab.close()

    expect wes.send(logging(102, march(2), 1)) fails e and e.message.starts_with("Heriz is ahead")
    on_poplar = Seen.of(shop.offer(shop.poplar, carpet_of(100, 100, 100)).estimate)
    expect shop.desk.send(Server.orders.move_to(102, on_poplar, shop.walnut)) fails e
      and e.message.starts_with("Weaving has begun")

    wait(24h)
    wes.send(logging(101, march(3), 36))
    wes.send(logging(102, march(3), 1))
    expect knots_left(shop) == 9_900
  })
}

test "a canceled carpet's log stays fixed, and closes the one before it just if it has rows" {
  play(() => {
    (shop, wes) = weaving()
    wes.send(logging(101, march(1), 120))
    wes.send(logging(102, march(1), 1))
    rows_done = each(0, 2)
    wes.send(logging(102, march(1), rows_done, was: 1))
    shop.desk.send(canceling(102, rows_done))
    expect wes.send(logging(102, march(1), 1, was: rows_done)) fails e
      and e.message.contains("canceled")
    expect (wes.post_call(logging(101, march(1), 12, was: 120)).status() == 200) == (rows_done == 0)
  })
}

test "a correction doesn't put a carpet back on a loom that's been narrowed" {
  play(() => {
    (shop, wes) = weaving()
    wes.send(logging(101, march(1), 120))
    walnut = LoomDetails { name: "Walnut", width: 300, starting_pace: 8_000 }
    narrowing = Edit.of(walnut, LoomDetails { ..walnut, width: 299 })
    _ = shop.desk.send(Server.looms.update(shop.walnut, narrowing))
    expect wes.send(logging(101, march(1), 12, was: 120)) fails e
      and e.message.contains("too narrow")
  })
}

test "logged rows put an estimate out of date" {
  play(() => {
    (shop, wes) = weaving()
    offer = shop.offer(shop.walnut, carpet_of(100, 100, 100))
    wes.send(logging(101, march(1), 1))
    expect shop.desk.send(placing(offer, "Runner")) fails e and e.code == "changed_elsewhere"
  })
}

test "two weavers who log the same day at once don't count it twice" {
  play(() => {
    (shop, wes) = weaving()
    weavers = [wes, shop.weaver("yara", shop.walnut)]
    simulate(only: [], () => {
      replies = tasks.map_index(2, i => weavers[i].post_call(logging(101, march(1), 20)))
      expect replies.count(reply => reply.status() == 200) == 1
      expect replies.count(reply => reply.contains("just been logged as 20 rows")) == 1
      expect knots_left(shop) == 50_000
    })
  })
}

test "a loom's pace follows its last ten logged days, across fine and coarse carpets" {
  play(() => {
    (shop, wes) = weaving()
    shop.place(shop.walnut, "Tabriz", carpet_of(200, 1_000, 500))
    wait(24h * 12)
    wes.send(logging(101, march(1), 100))
    wes.send(logging(101, march(2), 20))
    wes.send(logging(102, march(2), 40))
    expect shop.offer(shop.walnut, carpet_of(1, 1, 1)).pace == 8_000

    // That's 40,000 + 12,000 + 6,000 knots in three days.
    wes.send(logging(102, march(3), 60))
    expect shop.offer(shop.walnut, carpet_of(1, 1, 1)).pace == 19_333

    // The first day drops out, which leaves 12,000 + 6,000 + 8 × 5,000.
    for day in [4, 5, 8, 9, 10, 11, 12, 13] { wes.send(logging(103, march(day), 5)) }
    expect shop.offer(shop.walnut, carpet_of(1, 1, 1)).pace == 5_800
    expect shop.offer(shop.poplar, carpet_of(1, 1, 1)).pace == 5_000
  })
}

test "logging once a week overrates a pace, since the first line counts as one day" {
  play(() => {
    (shop, wes, _) = open_with_weavers()
    shop.place(shop.walnut, "Heriz", carpet_of(100, 400, 3_000), date("2027-10-18"))
    for (day, pace, ready) in [
      (5, 8_000, "2027-09-24"), (12, 8_000, "2027-09-24"), (19, 10_909, "2027-08-06"),
    ] {
      wait(24h * if day == 5 { 4 } else { 7 })
      wes.send(logging(101, march(day), 100))
      walnut = copy wes.send(Server.board.overview()).looms[0]
      expect (walnut.pace, walnut.queue[0].finish) == (pace, some(date(ready)))
    }
  })
}

test "an estimate's day holds through a day of ordinary weaving, and slips if nothing is woven" {
  play(() => {
    (shop, wes) = weaving()
    carpet = carpet_of(100, 100, 220)
    expect shop.offer(shop.walnut, carpet).estimate.finish == march(15)
    wait(24h)
    expect shop.offer(shop.walnut, carpet).estimate.finish == march(15)
    wes.send(logging(101, march(2), 20))
    expect shop.offer(shop.walnut, carpet).estimate.finish == march(15)
    wait(48h)
    expect shop.offer(shop.walnut, carpet).estimate.finish == march(16)
  })
}
