// Track staff record the places on the railway, the sections between them, and their limits.
import error
import json { Json }
import sql { Row }
import server/db { Page, Tx }
import server/http { Created, SignedIn }
import server/row
import server/verbs { Verbs }
import ./access { TrackStaff }
import ./api { Added, Name, Paging }
import ./units { Cm, Kg }

pub fn add_routes(edit router: http.Router<Text>) {
  router.read("GET /places", list_places)
  router.change("POST /places", add_place)
  router.change("PUT /places/:id", replace_place)
  router.read("GET /sections", list_sections)
  router.change("POST /sections", add_section)
  router.change("PUT /sections/:id", replace_section)
  router.query("GET /sections/:id/ratings", list_ratings)
  router.change("PUT /sections/:id/ratings/:class_id", set_rating)
}

// ## Fields that are needed, but may be null
// Forgetting one mustn't remove a loop, lift a bridge's limit or bar a class from a direction.

table NullableField | if_missing: Literal {
  loop_cm           | "is needed, and is null if there's no loop"
  bridge_kg         | "is needed, and is null if there's no bridge"
  forward_kg        | "is needed, and is null if the class may not run that way"
  backward_kg       | "is needed, and is null if the class may not run that way"
}

fn stated<T>(field: NullableField, take sent: T??) -> T? {
  error.check_field(field.name, sent, field.if_missing)
}

// ## Places

// A mill, a junction, a siding or a passing loop. One place may have both of the last two.
pub data Place is Row { id: Int, name: Text, has_siding: Bool, loop_cm: Cm? }
pub Place is Json { writes_null = true }

data NewPlace is Json { name: Name, has_siding: Bool = false, loop_cm: Cm? = none }

// Forgetting a field mustn't close a siding or a loop.
data PlaceDetails is Json { name: Name, has_siding: Bool, loop_cm: Cm?? }

fn list_places(_: SignedIn<Text>, paging: Paging) -> Page<Place> {
  db.page<Place>(access.places(), "id", paging.page())
}

fn add_place(staff: TrackStaff, edit tx: Tx, new: NewPlace) -> Created<Added> {
  Created(row.required(tx.execute_one<Added>("""
    insert into {access.places_to_edit(staff)} (name, has_siding, loop_cm)
    values ({new.name}, {new.has_siding}, {new.loop_cm}) returning id
    """)))
}

fn replace_place(staff: TrackStaff, edit tx: Tx, id: Int, new: PlaceDetails) {
  loop_cm = stated(:loop_cm, new.loop_cm)
  tx.must_change("""
    update {access.places_to_edit(staff)}
    set name = {new.name}, has_siding = {new.has_siding}, loop_cm = {loop_cm}
    where id = {id}
    """)
}

// ## Sections

// Trains may cross it either way. `bridge_kg` is the limit of its weakest bridge.
pub data Section is Row { id: Int, name: Text, from_id: Int, to_id: Int, bridge_kg: Kg? }
pub Section is Json { writes_null = true }

pub fn Section.joins(self, a: Int, b: Int) -> Bool {
  (@from_id, @to_id) == (a, b) or (@from_id, @to_id) == (b, a)
}

data NewSection is Json { name: Name, from_id: Int, to_id: Int, bridge_kg: Kg?? }

// A section's ends never change, since runs and ratings depend on them.
data SectionDetails is Json { name: Name, bridge_kg: Kg?? }

fn list_sections(_: SignedIn<Text>, paging: Paging) -> Page<Section> {
  db.page<Section>(access.sections(), "id", paging.page())
}

fn add_section(staff: TrackStaff, edit tx: Tx, new: NewSection) -> Created<Added> {
  bridge_kg = stated(:bridge_kg, new.bridge_kg)
  from =
    error.check_field("from_id", tx.find<Place>(access.places(), new.from_id), "names no place")
  to = error.check_field("to_id", tx.find<Place>(access.places(), new.to_id), "names no place")
  if from.id == to.id {
    fail error.bad_request("a section joins two different places")
  }

  Created(row.required(tx.execute_one<Added>("""
    insert into {access.sections_to_edit(staff)} (name, from_id, to_id, bridge_kg)
    values ({new.name}, {from.id}, {to.id}, {bridge_kg}) returning id
    """)))
}

fn replace_section(staff: TrackStaff, edit tx: Tx, id: Int, new: SectionDetails) {
  tx.must_change("""
    update {access.sections_to_edit(staff)}
    set name = {new.name}, bridge_kg = {stated(:bridge_kg, new.bridge_kg)}
    where id = {id}
    """)
}

// ## Ratings

// The weight of bins that a class can pull over a section. A grade makes that differ by direction,
// and forward is from the section's `from_id` to its `to_id`. With none, it may not run that way.
pub data Rating is Row { section_id: Int, class_id: Int, forward_kg: Kg?, backward_kg: Kg? }
pub Rating is Json { writes_null = true }

data RatingDetails is Json { forward_kg: Kg??, backward_kg: Kg?? }

fn list_ratings(_: SignedIn<Text>, edit tx: Tx, id: Int, paging: Paging) -> Page<Rating> {
  section = error.found(tx.find<Section>(access.sections(), id))
  tx.page<Rating>(access.ratings().where("section_id = {section.id}"), "class_id", paging.page())
}

fn set_rating(staff: TrackStaff, edit tx: Tx, id: Int, class_id: Int, new: RatingDetails) {
  forward_kg = stated(:forward_kg, new.forward_kg)
  backward_kg = stated(:backward_kg, new.backward_kg)
  section = error.found(tx.find<Section>(access.sections(), id))
  _ = error.found(tx.one<Int>("select id from {access.classes()} where id = {class_id}"))
  tx.execute("""
    insert into {access.ratings_to_edit(staff)} (section_id, class_id, forward_kg, backward_kg)
    values ({section.id}, {class_id}, {forward_kg}, {backward_kg})
    on conflict (section_id, class_id)
    do update set forward_kg = excluded.forward_kg, backward_kg = excluded.backward_kg
    """)
}
