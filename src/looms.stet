// The workshop's looms, as the desk sets them up.
import calls
import unicode
import server/backend { Staff, Tx, User }
import ../share/measures { StartingPace, Width }
import ./access
import ./state { Loom, LoomName, State }

pub data LoomDetails {
  name: LoomName,
  width: Width,
  starting_pace: StartingPace,
  takes_orders: Bool = true,
}

pub data ListedLoom { key id: Text, details: LoomDetails }

fn details_of(loom: Loom) -> LoomDetails {
  Loom { name, width, starting_pace, takes_orders } = loom
  LoomDetails { name, width, starting_pace, takes_orders }
}

export query list(staff: Staff, db: State) -> List<ListedLoom> {
  looms = access.looms(db, User.of_staff(staff))
  looms.map((id, loom) => ListedLoom { id, details: details_of(loom) })
}

export mutation add(_: Staff, edit db: State, edit tx: Tx, details: LoomDetails) -> Text {
  LoomDetails { name, width, starting_pace, takes_orders } = details
  id = tx.new_id()
  check_name_is_free(db, id, name)
  db.looms.insert(id, Loom { name, width, starting_pace, takes_orders })
  id
}

fn check_name_is_free(db: State, loom_id: Str, name: Str) {
  for id, loom in db.looms.all().to_map() {
    if id != loom_id and unicode.name_key(loom.name) == unicode.name_key(name) {
      fail calls.invalid("There's already a loom called {loom.name}.", field: "name")
    }
  }
}
