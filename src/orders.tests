import tasks
import server/scenarios { kill, start, wait }
import ./calendar { march }
import ./helpers { carpet_of, open_workshop, placing }
import ./main { play }
import ./people { invited }

with scenarios

test "an order joins the back of the queue, and the next estimate waits for it" {
  play(() => {
    shop = open_workshop()
    expect shop.place(shop.walnut, "Heriz", carpet_of(300, 400, 120)) == 101
    next = shop.offer(shop.walnut, carpet_of(100, 200, 100))
    expect (next.knots_ahead, next.days_waiting, next.working_days) == (48_000, 6, 9)
    expect (next.estimate.finish, next.suggested_promise) == (march(12), march(16))
  })
}

test "an order is refused if its own queue has changed, however little, but not if another has" {
  play(() => {
    shop = open_workshop()
    carpet = carpet_of(100, 200, 100)
    (on_walnut, on_poplar) = (shop.offer(shop.walnut, carpet), shop.offer(shop.poplar, carpet))
    shop.place(shop.walnut, "One knot", carpet_of(1, 1, 1))
    expect shop.offer(shop.walnut, carpet).estimate.finish == on_walnut.estimate.finish
    expect shop.desk.send(placing(on_walnut, "Late")) fails e
      and e.message.starts_with("Walnut's queue has changed")
    expect shop.desk.send(placing(on_poplar, "Fine")) == 102
  })
}

test "yesterday's estimate is refused, since its day has slipped" {
  play(() => {
    shop = open_workshop()
    offer = shop.offer(shop.walnut, carpet_of(100, 200, 100))
    wait(24h)
    expect shop.desk.send(placing(offer, "Heriz")) fails e and e.code == "changed_elsewhere"
  })
}

test "a forged estimate gets no carpet onto a narrow loom, and no earlier promise" {
  play(() => {
    shop = open_workshop()
    var wider = shop.offer(shop.poplar, carpet_of(150, 200, 100)), sooner = copy wider
    wider.estimate.carpet.width = 151
    expect shop.desk.send(placing(wider, "Wide")) fails e
      and e.message == "Poplar is 150 cm wide, and this carpet needs 151 cm."
    sooner.estimate.finish = march(2)
    expect shop.desk.send(placing(sooner, "Soon", march(2))) fails e
      and e.code == "changed_elsewhere"
  })
}

test "a promise can be for the estimated day, but no earlier" {
  play(() => {
    shop = open_workshop()
    offer = shop.offer(shop.poplar, carpet_of(150, 200, 100))
    expect shop.desk.send(placing(offer, "Soon", march(4))) fails e and e.field == "promised"
    expect shop.desk.send(placing(offer, "Soon", march(5))) == 101
  })
}

test "of three people who take up the same estimate at once, exactly one succeeds" {
  play(() => {
    shop = open_workshop()
    clerks = ["ed", "flo", "gus"].map(name => invited(name, :desk).0)
    call = placing(shop.offer(shop.walnut, carpet_of(100, 200, 100)), "Heriz")
    simulate(only: [], () => {
      replies = tasks.map_index(clerks.size, i => clerks[i].post_call(call))
      expect replies.count(reply => reply.status() == 200) == 1
      expect shop.offer(shop.walnut, carpet_of(1, 1, 1)).carpets_ahead == 1
    })
  })
}

test "an order is placed once, even if the server crashes or its disk fails" {
  play(() => {
    shop = open_workshop()
    call = placing(shop.offer(shop.walnut, carpet_of(100, 200, 100)), "Heriz")
    same_press = shop.desk.with_header("idempotency-key", "first-order")
    _ = simulate(() => same_press.post_call(call))
    expect same_press.send(call) == 101
    kill()
    start([])
    expect shop.offer(shop.walnut, carpet_of(1, 1, 1)).carpets_ahead == 1
  })
}
