import server/scenarios { kill, start, wait }
import ./account { signed_in }
import ./calendar { in_march, march }
import ./helpers { Workshop, open_with_weavers, open_workshop }
import ./main { play }
import ./loom_log

with scenarios

pub fn surgery(first: Int, last: Int) -> SpellDetails {
  details_of("Surgery", in_march(first, last))
}

// Gives Walnut those days of March off, and returns the spell's id.
pub fn give_off(shop: Workshop, first: Int, last: Int) -> ignorable Text {
  shop.desk.send(Server.time_off.add(shop.walnut, surgery(first, last)))
}

fn spells(shop: Workshop) -> List<ListedSpell> {
  shop.desk.send(Server.loom_log.one(shop.walnut)).time_off
}

fn date(text: Str) -> Date { Date.parse(text) else panic("it's a date") }

test "after a restart the desk sees the reason, and weavers see only the dates and change nothing" {
  play(() => {
    (shop, wes, yara) = open_with_weavers()
    id = give_off(shop, 3, 12)
    kill()
    start([])
    saved = ListedSpell { id, days: in_march(3, 12), details: surgery(3, 12) }
    for weaver in [wes, yara] {
      expect weaver.send(Server.loom_log.one(shop.walnut)).time_off
        == [ListedSpell { ..saved, details: none }]
      expect weaver.send(Server.time_off.add(shop.walnut, surgery(15, 16))) fails e
        and e.kind is :forbidden
      change = Edit.of(surgery(3, 12), surgery(3, 5))
      expect weaver.send(Server.time_off.update(shop.walnut, id, change)) fails e
        and e.kind is :forbidden
      expect weaver.send(Server.time_off.remove(shop.walnut, id, Seen.of(surgery(3, 12)))) fails e
        and e.kind is :forbidden
    }

    expect spells(shop) == [saved]
    expect signed_in("admin").send(Server.loom_log.one(shop.walnut)).time_off == [saved]
    expect shop.desk.send(Server.loom_log.one(shop.poplar)).time_off == []
  })
}

// Each has a first day, a last, and the words of its refusal if it's refused.
const limits: List<(Text, Text, Text?)> = [
  ("2027-03-05", "2027-03-04", "before the first day"),
  ("2027-03-02", "2028-03-02", "over a year"),
  ("2027-03-02", "2028-03-01", none),
  ("2027-01-29", "", "over a month ago"),
  ("2027-01-30", "", none),
  ("2031-03-03", "", "over three years ahead"),
  ("2030-03-02", "", "over three years ahead"),
  ("2030-03-01", "2031-03-01", none),
]

test "a spell has a holiday's limits and begins within three years, whether it's added or changed" {
  play(() => {
    shop = open_workshop()
    for (first, last, refusal) in limits {
      typed = SpellDetails { reason: "Leave", first: date(first), last: Date.parse(last) }
      adding = Server.time_off.add(shop.walnut, typed)
      changing =
        Server.time_off.update(shop.walnut, give_off(shop, 3, 4), Edit.of(surgery(3, 4), typed))
      if refusal is some(words) {
        expect shop.desk.send(adding) fails e and e.message.contains(words)
        expect shop.desk.send(changing) fails e and e.message.contains(words)
      } else {
        _ = shop.desk.send(adding)
        expect shop.desk.send(changing) == typed
      }

      expect spells(shop).count(it => it.details == typed) == if refusal is none { 2 } else { 0 }
    }
  })
}

test "spells are listed soonest first, until 30 days after they end" {
  play(() => {
    shop = open_workshop()
    give_off(shop, 8, 8)
    typed = SpellDetails { reason: "Leave", first: date("2027-01-04"), last: date("2027-01-30") }
    _ = shop.desk.send(Server.time_off.add(shop.walnut, typed))
    expect spells(shop).map(it => copy it.details) == [some(typed), surgery(8, 8)]
    wait(24h)
    expect spells(shop).map(it => it.days) == [in_march(8, 8)]
  })
}

test "a spell is changed or removed only as the desk saw it, and only on its own loom" {
  play(() => {
    shop = open_workshop()
    (id, change) = (give_off(shop, 3, 4), Edit.of(surgery(3, 4), surgery(3, 5)))
    expect shop.desk.send(Server.time_off.add("unknown", surgery(3, 4))) fails e
      and e.kind is :not_found
    expect shop.desk.send(Server.time_off.update(shop.poplar, id, change)) fails e
      and e.kind is :not_found

    _ = shop.desk.send(Server.time_off.update(shop.walnut, id, change))
    expect shop.desk.send(Server.time_off.update(shop.walnut, id, change)) fails e
      and e.code == "changed_elsewhere"
    expect shop.desk.send(Server.time_off.remove(shop.walnut, id, Seen.of(surgery(3, 4)))) fails e
      and e.code == "changed_elsewhere"

    shop.desk.send(Server.time_off.remove(shop.walnut, id, Seen.of(surgery(3, 5))))
    expect shop.desk.send(Server.time_off.update(shop.walnut, id, change)) fails e
      and e.kind is :not_found
    expect spells(shop) == []
  })
}
