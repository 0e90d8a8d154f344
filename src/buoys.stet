// The list of buoys, which engineers look after.
import server/backend { Tx, User }
import ./state { Buoy, Name, Note, State }

pub data BuoyDetails { name: Name, location: Note, is_retired: Bool = false }
pub data ListedBuoy { key id: Text, name: Text, location: Text }

export query list(user: User, db: State) -> List<ListedBuoy> {
  db.all_buoys(user).map((id, buoy) => ListedBuoy { id, name: buoy.name, location: buoy.location })
}

// Returns the new buoy's id.
export mutation add(edit db: State, edit tx: Tx, details: BuoyDetails) -> Text {
  state.permit(tx, :plan)
  id = tx.new_id()
  db.put_buoy(id, Buoy { name: details.name, location: details.location })
  id
}
