// Track staff record the rolling stock: locomotives, their classes, and the types of bin.
import error
import json { Json }
import sql { Row }
import server/db { Page, Tx }
import server/http { Created, SignedIn }
import server/row
import server/verbs { Verbs }
import ./access { TrackStaff }
import ./api { Added, Name, Paging }
import ./units { Cm, Kg }

pub fn add_routes(edit router: http.Router<Text>) {
  router.read("GET /classes", list_classes)
  router.change("POST /classes", add_class)
  router.change("PUT /classes/:id", replace_class)
  router.read("GET /bin-types", list_bin_types)
  router.change("POST /bin-types", add_bin_type)
  router.change("PUT /bin-types/:id", replace_bin_type)
  router.read("GET /locomotives", list_locomotives)
  router.change("POST /locomotives", add_locomotive)
  router.change("PUT /locomotives/:id", replace_locomotive)
}

// A class of locomotive, or a type of bin. A bin's weight is that of a full one, cane included.
data Vehicle is Json, Row { id: Int, name: Text, weight_kg: Kg, length_cm: Cm }
data VehicleDetails is Json { name: Name, weight_kg: Kg, length_cm: Cm }

// ## Classes

fn list_classes(_: SignedIn<Text>, paging: Paging) -> Page<Vehicle> {
  db.page<Vehicle>(access.classes(), "id", paging.page())
}

fn add_class(staff: TrackStaff, edit tx: Tx, new: VehicleDetails) -> Created<Added> {
  Created(row.required(tx.execute_one<Added>("""
    insert into {access.classes_to_edit(staff)} (name, weight_kg, length_cm)
    values ({new.name}, {new.weight_kg}, {new.length_cm}) returning id
    """)))
}

fn replace_class(staff: TrackStaff, edit tx: Tx, id: Int, new: VehicleDetails) {
  tx.must_change("""
    update {access.classes_to_edit(staff)}
    set name = {new.name}, weight_kg = {new.weight_kg}, length_cm = {new.length_cm}
    where id = {id}
    """)
}

// ## Types of bin

fn list_bin_types(_: SignedIn<Text>, paging: Paging) -> Page<Vehicle> {
  db.page<Vehicle>(access.bin_types(), "id", paging.page())
}

fn add_bin_type(staff: TrackStaff, edit tx: Tx, new: VehicleDetails) -> Created<Added> {
  Created(row.required(tx.execute_one<Added>("""
    insert into {access.bin_types_to_edit(staff)} (name, weight_kg, length_cm)
    values ({new.name}, {new.weight_kg}, {new.length_cm}) returning id
    """)))
}

fn replace_bin_type(staff: TrackStaff, edit tx: Tx, id: Int, new: VehicleDetails) {
  tx.must_change("""
    update {access.bin_types_to_edit(staff)}
    set name = {new.name}, weight_kg = {new.weight_kg}, length_cm = {new.length_cm}
    where id = {id}
    """)
}

// ## Locomotives

pub data Locomotive is Json, Row { id: Int, name: Text, class_id: Int, in_service: Bool }
data LocomotiveDetails is Json { name: Name, class_id: Int, in_service: Bool }

fn list_locomotives(_: SignedIn<Text>, paging: Paging) -> Page<Locomotive> {
  db.page<Locomotive>(access.locomotives(), "id", paging.page())
}

fn check_class(edit tx: Tx, id: Int) {
  _ = error.check_field("class_id", tx.find<Vehicle>(access.classes(), id), "names no class")
}

fn add_locomotive(staff: TrackStaff, edit tx: Tx, new: LocomotiveDetails) -> Created<Added> {
  check_class(edit tx, new.class_id)
  Created(row.required(tx.execute_one<Added>("""
    insert into {access.locomotives_to_edit(staff)} (name, class_id, in_service)
    values ({new.name}, {new.class_id}, {new.in_service}) returning id
    """)))
}

fn replace_locomotive(staff: TrackStaff, edit tx: Tx, id: Int, new: LocomotiveDetails) {
  check_class(edit tx, new.class_id)
  tx.must_change("""
    update {access.locomotives_to_edit(staff)}
    set name = {new.name}, class_id = {new.class_id}, in_service = {new.in_service}
    where id = {id}
    """)
}
