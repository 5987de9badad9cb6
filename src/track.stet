// Track staff record the places on the railway.
import json { Json }
import sql { Row }
import server/db { Page, Tx }
import server/http { Created, SignedIn }
import server/row
import server/verbs { Verbs }
import ./access { TrackStaff }
import ./api { Added, Name, Paging }
import ./units { Cm }

pub fn add_routes(edit router: http.Router<Text>) {
  router.read("GET /places", list_places)
  router.change("POST /places", add_place)
}

// A mill, a junction, a siding or a passing loop. One place may have both of the last two.
pub data Place is Row { id: Int, name: Text, has_siding: Bool, loop_cm: Cm? }
pub Place is Json { writes_null = true }

data PlaceDetails is Json { name: Name, has_siding: Bool = false, loop_cm: Cm? = none }

fn list_places(_: SignedIn<Text>, paging: Paging) -> Page<Place> {
  db.page<Place>(access.places(), "id", paging.page())
}

fn add_place(staff: TrackStaff, edit tx: Tx, new: PlaceDetails) -> Created<Added> {
  Created(row.required(tx.execute_one<Added>("""
    insert into {access.places_to_edit(staff)} (name, has_siding, loop_cm)
    values ({new.name}, {new.has_siding}, {new.loop_cm}) returning id
    """)))
}
