// Scenes run the real main on a simulated network, disk and clock.
import test_tabs { css }
import server/scenarios { kill, start, wait }
import ./account { joined, signed_in }  // `joined` is here so that stet eval has it.
import ./helpers { give_off, logging, march, type_size, weaving }
import ./board
import ./loom_log

// Starts the server and runs a scene. Put any settings that the server needs here, as in "LIMIT=5".
pub fn play(scene: fn()) { play_in_zone("UTC0", scene) }

pub fn play_in_zone(zone: Str, scene: fn()) {
  settings: [Str] = [
    "ADMIN_EMAIL=admin@example.com",
    "ADMIN_PASSWORD=a-password",
    "SMTP={scenarios.mail_relay_address("smtp")}",
    "TZ={zone}",
    "MAIL_FROM=app@example.com",
    "SITE_URL=https://app.example",
  ]

  scenarios.run(main, settings: settings, scene)
}

test "today is the workshop's own date, and not the date in UTC" with scenarios {
  play_in_zone("JST-9", () => {
    (_, wes) = weaving()
    expect wes.send(logging(101, march(2), 20)) fails e and e.message == "That day hasn't come yet."
    wait(6h)
    expect wes.send(Server.board.overview()).today == march(2)
    wes.send(logging(101, march(2), 20))
  })
}

test "today's rows aren't expected again once the zone has been set back a day" with scenarios {
  play(() => {
    (_, wes) = weaving()
    wait(48h)
    for day in 2..=3 { wes.send(logging(101, march(day), 20)) }
    start(["TZ=HST10"])

    // The 42,000 knots that are left take six days at 8,000.
    overview = wes.send(Server.board.overview())
    expect (overview.today, overview.looms[0].working_days) == (march(2), 6)
  })
}

test "a board that's left open overnight moves on to the new day" with scenarios, test_tabs {
  play(() => {
    (shop, _) = weaving()
    wait(14h + 50m)
    tab = shop.desk.open_tab("/")
    expect tab.is_visible("Monday, March 1, 2027")
    wait(21m)
    expect tab.is_visible("Tuesday, March 2, 2027")
  })
}

test "the board and the log are the same after a crash" with scenarios {
  play(() => {
    (shop, wes) = weaving()
    wait(48h)
    for day in 1..=3 { wes.send(logging(101, march(day), 10 + day)) }
    (overview, log) = (Server.board.overview(), Server.loom_log.one(shop.walnut))
    before = (wes.send(overview), wes.send(log))
    kill()
    start([])
    expect (wes.send(overview), wes.send(log)) == before
  })
}

test "README.md's example runs as shown, on any day of the week" with scenarios, test_tabs {
  set_time_limit(2m)
  play(() => {
    wait(24h * each(0..7), jumps: 1)
    tab = signed_in("admin").open_tab("/")
    tab.click("Workshop")
    for (name, width, pace) in [("Walnut", "300", "8000"), ("Poplar", "150", "5000")] {
      tab.click("Add a loom")
      tab.type("Name", name)
      tab.type("Width in cm", width)
      tab.type("Starting pace", pace)
      tab.click("Add loom")
    }

    tab.click("People")
    tab.type("Owner's loom", "Walnut")
    tab.click("New order")
    type_size(tab, "100", "400", "100")
    expect tab.texts(css(".figure, .offers :is(h3, .badge, .when strong)")) == [
      "40,000 knots", "Walnut", "Soonest", "5 working days", "Poplar", "No weaver",
      "8 working days",
    ]

    tab.click("Choose Walnut")
    tab.type("Carpet", "Heriz")
    tab.type("Customer", "Mrs Okafor")
    tab.click("Place order")
    expect tab.is_visible("Order 101 is in Walnut's queue.")

    tab.click("My loom")
    tab.type("Rows woven", "20")
    tab.click("Log rows")
    expect tab.is_visible("32,000 knots to tie")
    tab.click("Board")
    expect tab.texts(css(".free")) == ["Free in 4 working days", "Free now"]
  })
}

test "every screen fits a phone" with scenarios, test_tabs {
  set_time_limit(2m)
  play(() => {
    (shop, wes) = weaving()
    wes.send(logging(101, march(1), 20))
    give_off(shop, 1, 2)
    (office, floor) = (shop.desk.open_tab("/"), wes.open_tab("/looms/{shop.walnut}"))
    floor.resize(360, 740)
    expect not floor.overflows_horizontally(css("html"))
    office.resize(360, 740)
    for path in [
      "/",
      "/new-order",
      "/orders",
      "/orders/101",
      "/orders/102/move",
      "/workshop",
      "/people",
      "/looms/{shop.walnut}",
    ] {
      office.visit(path)
      expect not office.overflows_horizontally(css("html"))
    }
  })
}

test "clicking and typing at random breaks nothing" with scenarios, test_tabs {
  set_time_limit(2m)
  play(() => {
    (shop, wes) = weaving()
    shop.desk.open_tab(each("/new-order", "/orders/102", "/workshop")).run_random_steps(40)
    wes.open_tab("/looms/{shop.walnut}").run_random_steps(40)
  })
}

test "clicking and typing at random in a loom's time off breaks nothing" with scenarios, test_tabs {
  set_time_limit(2m)
  play(() => {
    (shop, _) = weaving()
    give_off(shop, 3, 4)
    shop.desk.open_tab("/looms/{shop.walnut}").run_random_steps(40)
  })
}
