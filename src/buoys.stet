// The list of buoys, which engineers look after.
import calls { Edit }
import unicode
import server/backend { Tx, User }
import ./state { Buoy, Name, Note, State }

pub data BuoyDetails { name: Name, location: Note, is_retired: Bool = false }

pub data NamedBuoy { key id: Text, name: Text }

export query active(user: User, db: State) -> List<NamedBuoy> { named(user, db) }

pub fn named(user: User, db: State, is_retired: Bool = false) -> List<NamedBuoy> {
  var found = List<NamedBuoy>()
  for id, buoy in db.all_buoys(user) {
    if buoy.is_retired == is_retired { found.push(NamedBuoy { id, name: buoy.name }) }
  }

  found.sorted_by(buoy => unicode.name_key(buoy.name))
}

export query one(user: User, db: State, id: Text) -> BuoyDetails {
  buoy = db.buoy(user, id)
  BuoyDetails { name: buoy.name, location: buoy.location, is_retired: buoy.is_retired }
}

// Returns the new buoy's id.
export mutation add(edit db: State, edit tx: Tx, details: BuoyDetails) -> Text {
  state.permit(tx, :plan)
  id = tx.new_id()
  db.put_buoy(id, Buoy { name: details.name, location: details.location })
  id
}

export mutation change(
  user: User,
  edit db: State,
  edit tx: Tx,
  id: Text,
  edited: Edit<BuoyDetails>,
) -> BuoyDetails {
  state.permit(tx, :plan)
  details = edited.over(one(user, db, id))
  db.put_buoy(id, Buoy {
    name: details.name,
    location: details.location,
    is_retired: details.is_retired,
  })

  details
}
