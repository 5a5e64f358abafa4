import calls { Edit, Seen }
import server/access_test
import server/scenarios { TestClient, anonymous }
import server/two_worlds
import ./account { joined, signed_in }
import ./helpers {
  Workshop, add_loom, carpet_of, commission_for, logging, march, new_form, open_with_weavers,
  open_workshop, surgery,
}
import ./main { play }
import ./orders { Commission }
import ./people { invited }
import ./time_off { SpellDetails }
import ./order_book

// This fails if a weaver can change another loom's rows, or use what's only for the desk. It finds
// each export by itself. What everyone in the workshop is meant to see is listed here.
test "each route keeps weavers apart" with scenarios {
  set_time_limit(5m)
  access_test.run(play, set_up_users, [
    :shared("/_calls/account/join"),
    :shared("/_calls/reset/*"),
    :shared("/_calls/board/*"),
    :shared("/_calls/order_book/one"),
    :shared("/_calls/loom_log/*"),
  ])
}

// The test above lets a `:shared` route send anything. This one plays a scene twice, changing only
// a secret, and fails if any route then sends an outsider something different.
test "only the desk can tell what someone's email address is" with scenarios {
  set_time_limit(5m)
  two_worlds.run(play, worlds => {
    (admin, (bo, _)) = (signed_in("admin"), invited("bo"))
    _ = worlds.secretly_either(
      owner: admin,
      outsiders: [bo, anonymous()],
      () => admin.post_call(Server.people.invite("Ann", "ann@example.com", :weaver)),
      () => admin.post_call(Server.people.invite("Ann", "amy@example.com", :weaver)),
    )
  })
}

test "a weaver can't tell who a customer is" with scenarios {
  set_time_limit(5m)
  two_worlds.run(play, worlds => {
    shop = open_workshop()
    (wes, offer) = (shop.weaver("wes", shop.walnut), shop.offer(shop.walnut, carpet_of(9, 9, 9)))
    yara = shop.weaver("yara", shop.poplar)
    (form_id, seen, first) = (new_form(), Seen.of(offer.estimate), commission_for("Heriz"))
    second = Commission { ..first, customer: "Mr Lindqvist", contact: "555 0199" }
    _ = worlds.secretly_either(
      owner: shop.desk,
      outsiders: [copy wes, copy yara, anonymous()],
      () => shop.desk.post_call(Server.orders.place(form_id, seen, first, offer.suggested_promise)),
      () => shop.desk.post_call(
        Server.orders.place(form_id, seen, second, offer.suggested_promise)
      ),
    )
    expect wes.send(Server.order_book.one(101)).commission is none

    // The test can't make these up, and each of their refusals could name the customer.
    expect yara.post_call(logging(101, march(1), 1)).status() == 403
    for (day, rows, was) in [(2, 1, 0), (1, 10, 0), (1, 2, 1)] {
      expect wes.send(logging(101, march(day), rows, was: was)) fails _
    }

    move = Server.orders.move_to(
      101,
      Seen.of(shop.offer(shop.poplar, carpet_of(9, 9, 9)).estimate),
      shop.walnut,
    )
    for outsider in [copy wes, copy yara, anonymous()] { expect outsider.send(move) fails _ }
    wes.send(logging(101, march(1), 1))
  })
}

test "a weaver can't tell why a loom is off" with scenarios {
  set_time_limit(5m)
  two_worlds.run(play, worlds => {
    (shop, wes, yara) = open_with_weavers()
    shop.place(shop.walnut, "Heriz", carpet_of(9, 9, 9))
    (first, second) = (surgery(3, 12), SpellDetails { ..surgery(3, 12), reason: "A wedding" })
    _ = worlds.secretly_either(
      owner: shop.desk,
      outsiders: [copy wes, copy yara, anonymous()],
      () => shop.desk.post_call(Server.time_off.add(shop.walnut, first, [])),
      () => shop.desk.post_call(Server.time_off.add(shop.walnut, second, [])),
    )

    // The test can't make these up.
    on_poplar = Seen.of(shop.offer(shop.poplar, carpet_of(9, 9, 9)).estimate)
    for outsider in [copy wes, copy yara, anonymous()] {
      expect outsider.send(Server.orders.move_to(101, on_poplar, shop.walnut)) fails _
    }

    expect yara.send(logging(101, march(1), 1)) fails _
    wes.send(logging(101, march(1), 1))
  })
}

// What the desk may use is listed after `except`, so that a route that's added later is refused
// too.
const only_for_owners = """
  /_calls/people/* except /_calls/people/list /_calls/people/invite /_calls/people/withdraw
  /_calls/people/set_disabled /_calls/people/set_loom
  """

const only_for_the_desk: List<Text> = [
  "/_calls/people/*",
  "/_calls/looms/*",
  "/_calls/estimates/*",
  "/_calls/orders/*",
  "/_calls/time_off/*",
  "/_calls/working_days/*",
  "/_calls/order_book/list",
]

// This is called for each of two weavers, on one server. Each gets a loom with a carpet on it.
fn set_up_users(name: Str) -> access_test.Customer {
  (signed_out, admin) = (joined("old-{name}"), signed_in("admin"))
  expect signed_out.post("/_calls/sign_out", "").status() == 204
  ((clerk, _), (leaver, leaver_id)) =
    (invited("clerk-{name}", :desk), invited("left-{name}", :desk))

  weaver = weaver_with_a_carpet(clerk, name)
  access_test.Customer {
    people: [weaver],
    staff: [copy admin, copy clerk],  // They may see every user's data.
    staff_only: only_for_the_desk,
    refused: [(signed_out, "/_calls/account/me"), (clerk, only_for_owners)],
    leavers: [(leaver, admin.new_call(Server.people.set_disabled(leaver_id, true)))],
  }
}

// The test learns from these calls what a request that works looks like.
fn weaver_with_a_carpet(desk: TestClient, name: Str) -> TestClient {
  shop = Workshop {
    desk,
    walnut: add_loom(desk, "Walnut of {name}", 300, 8_000),
    poplar: add_loom(desk, "Poplar of {name}", 300, 8_000),
  }

  carpet = carpet_of(200, 40, 1_000)
  number = shop.place(shop.walnut, "Carpet of {name}", carpet, march(30))
  _ = desk.send(Server.orders.set_promise(number, Edit.of(march(30), march(30))))
  weaver = shop.weaver(name, shop.walnut)
  weaver.send(logging(number, march(1), 0))

  // A move works only once, so nothing may come after it.
  runner = shop.place(shop.poplar, "Runner of {name}", carpet, march(30))
  on_walnut = Seen.of(shop.offer(shop.walnut, carpet).estimate)
  desk.send(Server.orders.move_to(runner, on_walnut, shop.poplar))
  weaver
}
