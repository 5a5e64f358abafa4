// The workshop's looms, as the desk sets them up.
import calls { Edit }
import unicode
import server/backend { Staff, Tx, User }
import ../share/measures { StartingPace, Width }
import ./access
import ./account
import ./state { Loom, LoomName, State }

pub data LoomDetails {
  name: LoomName,
  width: Width,
  starting_pace: StartingPace,
  takes_orders: Bool = true,
  fixed_pace: StartingPace? = none,
}

pub data ListedLoom { key id: Text, details: LoomDetails, weavers: List<Text> }

fn details_of(loom: Loom) -> LoomDetails {
  Loom { name, width, starting_pace, takes_orders, fixed_pace } = loom
  LoomDetails { name, width, starting_pace, takes_orders, fixed_pace }
}

fn LoomDetails.to_loom(self) -> Loom {
  LoomDetails { name, width, starting_pace, takes_orders, fixed_pace } = self
  Loom { name, width, starting_pace, takes_orders, fixed_pace }
}

export query list(staff: Staff, db: State) -> List<ListedLoom> {
  looms = access.looms(db, User.of_staff(staff))
  looms.map((id, loom) => ListedLoom {
    id,
    details: details_of(loom),
    weavers: account.weavers_of(db, id),
  })
}

export mutation add(_: Staff, edit db: State, edit tx: Tx, details: LoomDetails) -> Text {
  id = tx.new_id()
  check_name_is_free(db, id, details.name)
  db.looms.insert(id, details.to_loom())
  id
}

export mutation update(
  _: Staff,
  edit db: State,
  id: Text,
  change: Edit<LoomDetails>,
) -> LoomDetails {
  // The loom gets the fixed pace that was typed, or none if that was cleared. No other loom
  // changes.
  claim if succeeds {
    (old db).looms.row(id) is some(was)
      and (if change.over(details_of(was)) returns typed { typed == result })
      and db.looms.row(id) is some(edited)
      and edited.fixed_pace == result.fixed_pace
      and db.looms.differs_only_at((old db).looms, id)
  }

  saved = db.looms.get(id) else fail calls.not_found("There's no such loom.")
  details = change.over(details_of(saved))
  check_name_is_free(db, id, details.name)
  if not db.queue_fits(id, details.width) {
    fail calls.invalid("A carpet in its queue is wider than that.", field: "width")
  }

  db.looms.put(id, details.to_loom())
  details
}

fn check_name_is_free(db: State, loom_id: Str, name: Str) {
  for id, loom in db.looms.all().to_map() {
    if id != loom_id and unicode.name_key(loom.name) == unicode.name_key(name) {
      fail calls.invalid("There's already a loom called {loom.name}.", field: "name")
    }
  }
}
