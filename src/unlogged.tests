// A loom's "Nothing logged for…" count, as carpets leave its queue.
import calls { Seen }
import test_tabs { css }
import server/scenarios { kill, start, wait }
import ../share/measures { Carpet }
import ./helpers {
  Workshop, canceling, carpet_of, date, estimate, logging, march, open_with_weavers,
}
import ./main { play }
import ./orders
import ./board

with scenarios

fn of_rows(rows: Int) -> Carpet { carpet_of(100, 400, rows) }

// Walnut's and then Poplar's, on the board.
fn counts(shop: Workshop) -> List<Int> {
  looms = shop.desk.send(Server.board.overview()).looms
  looms.sorted_by(loom => -loom.width).map(loom => loom.days_unlogged)
}

// What New order shows for a carpet of 100 rows.
fn offered(shop: Workshop) -> List<Text> {
  tab = estimate(shop, "100", "400", "100")
  facts = tab.texts(css(".offers :is(h3, .badge, .when small)"))
  tab.close()
  facts
}

test "a stopped loom keeps its warning when its front carpet is canceled, until it logs"
    with test_tabs {
  play(() => {
    (shop, wes, _) = open_with_weavers()
    heriz = shop.place(shop.walnut, "Heriz", of_rows(200), date("2027-04-30"))
    wait(24h * 16)
    kilim = shop.place(shop.walnut, "Kilim", of_rows(20))
    shop.desk.send(canceling(heriz))
    if each(false, true) {
      kill()
      start([])
    }

    tab = wes.open_tab("/")
    expect tab.texts(css(".badge")) == ["Nothing logged for 11 working days"]
    tab.close()
    expect offered(shop) == [
      "Poplar", "Soonest", "Ready Mon, Mar 29, 2027",
      "Walnut", "Nothing logged for 11 working days", "Ready Thu, Mar 25, 2027",
    ]

    wait(24h)
    expect counts(shop) == [12, 0]
    wes.send(logging(kilim, march(18), 10))
    expect counts(shop) == [0, 0]
    expect offered(shop)[..3] == ["Walnut", "Soonest", "Ready Fri, Mar 26, 2027"]
    wes.send(logging(kilim, march(18), 0, was: 10))
    expect counts(shop) == [12, 0]
  })
}

test "a moved carpet leaves the count behind, and a queue that empties starts afresh"
    with test_tabs {
  play(() => {
    (shop, _, _) = open_with_weavers()
    heriz = shop.place(shop.walnut, "Heriz", of_rows(200), date("2027-04-30"))
    wait(24h * 16)
    kilim = shop.place(shop.walnut, "Kilim", of_rows(20))
    on_poplar = Seen.of(shop.offer(shop.poplar, of_rows(200)).estimate)
    shop.desk.send(Server.orders.move_to(heriz, on_poplar, shop.walnut))
    expect counts(shop) == [11, 0]
    expect offered(shop) == [
      "Poplar", "Soonest", "Ready Tue, Apr 20, 2027",
      "Walnut", "Nothing logged for 11 working days", "Ready Thu, Mar 25, 2027",
    ]

    shop.desk.send(canceling(kilim))
    shop.place(shop.walnut, "Gabbeh", of_rows(20))
    expect counts(shop) == [0, 0]
    expect offered(shop)[..3] == ["Walnut", "Soonest", "Ready Thu, Mar 25, 2027"]
  })
}

test "the warning goes if a late log shows that the loom had nothing to weave" {
  play(() => {
    (shop, wes, _) = open_with_weavers()
    heriz = shop.place(shop.walnut, "Heriz", of_rows(20), date("2027-04-30"))
    wait(24h * 16)
    kilim = shop.place(shop.walnut, "Kilim", of_rows(20))
    if each(false, true) {
      shop.place(shop.walnut, "Gabbeh", of_rows(20))
      shop.desk.send(canceling(kilim))
    }

    expect counts(shop) == [11, 0]
    wes.send(logging(heriz, march(5), 20))
    expect counts(shop) == [0, 0]
  })
}

test "the count lasts while the queue does, whichever carpets leave and in whatever order" {
  play(() => {
    (shop, _, _) = open_with_weavers()
    for _ in 0..4 {
      shop.place(shop.walnut, "Mat", of_rows(5))
      wait(24h * 4)
    }

    for number in each([101, 102, 103], [103, 102, 101], [102, 104, 101], [101, 103, 102]) {
      shop.desk.send(canceling(number))
      expect counts(shop) == [11, 0]
    }
  })
}

test "a late log leaves counted the days on which a canceled carpet was still waiting" {
  play(() => {
    (shop, wes, _) = open_with_weavers()
    heriz = shop.place(shop.walnut, "Heriz", of_rows(20), date("2027-04-30"))
    kilim = shop.place(shop.walnut, "Kilim", of_rows(20))
    wait(24h * 16)
    shop.place(shop.walnut, "Gabbeh", of_rows(20))
    is_logged_first = each(false, true)
    if not is_logged_first { shop.desk.send(canceling(kilim)) }
    wes.send(logging(heriz, march(5), 20))
    if is_logged_first { shop.desk.send(canceling(kilim)) }

    // Those are March 8 to 12, 15 and 16.
    expect counts(shop) == [7, 0]
  })
}

test "every carpet behind a canceled one gets its start, since a late log may finish the next" {
  play(() => {
    (shop, wes, _) = open_with_weavers()
    heriz = shop.place(shop.walnut, "Heriz", of_rows(20))
    kilim = shop.place(shop.walnut, "Kilim", of_rows(20))
    wait(24h * 16)
    shop.place(shop.walnut, "Gabbeh", of_rows(20))
    shop.desk.send(canceling(heriz))
    wes.send(logging(kilim, march(5), 20))

    // Gabbeh came only today, but the loom had Heriz on March 8 to 12, 15 and 16.
    expect counts(shop) == [7, 0]
  })
}

test "a carpet doesn't bring its old loom's count to another" {
  play(() => {
    (shop, _, _) = open_with_weavers()
    heriz = shop.place(shop.walnut, "Heriz", of_rows(200), date("2027-04-30"))
    wait(24h * 16)
    kilim = shop.place(shop.walnut, "Kilim", of_rows(20))
    shop.desk.send(canceling(heriz))
    on_poplar = Seen.of(shop.offer(shop.poplar, of_rows(20)).estimate)
    shop.desk.send(Server.orders.move_to(kilim, on_poplar, shop.walnut))
    expect counts(shop) == [0, 0]
  })
}

test "a carpet that a wrong clock dated after today holds off no warning once it has gone" {
  play(() => {
    (shop, _, _) = open_with_weavers()
    wait(24h)
    heriz = shop.place(shop.walnut, "Heriz", of_rows(200), date("2027-04-30"))
    start(["TZ=HST10"])
    shop.place(shop.walnut, "Kilim", of_rows(20))
    shop.desk.send(canceling(heriz))

    // That was on March 1, and now it's March 3.
    wait(48h)
    expect counts(shop) == [1, 0]
  })
}
