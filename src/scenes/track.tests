// What track staff record: places, sections, ratings and rolling stock.
import json
import ../fixtures/branch { with_branch }
import ../fixtures/line { with_line }
import ../fixtures/replies { is_bad_field }
import ../fixtures/requests { add_account, admin, locomotive, section, vehicle }
import ../main { with_server }
import ./permissions { restricted_routes }

with main

test "only track staff add a place" {
  with_server(() => {
    (staff, grower) = (add_account("trevor", :track_staff), add_account("gina", :grower))
    place = `{"name":"Creek","has_siding":true,"loop_cm":4000}`
    expect grower.post("/places", place).status() == 403
    expect admin().post("/places", place).status() == 403
    expect staff.post("/places", place).status() == 201
    expect staff.post("/places", place).status() == 409
    expect staff.post("/places", `{"name":"Flat","loop_cm":0}`).status() == 400
    expect grower.get("/places").json_at("items")
      == `[{"id":1,"name":"Creek","has_siding":true,"loop_cm":4000}]`
  })
}

test "track staff record and correct the rolling stock" {
  with_server(() => {
    staff = add_account("trevor", :track_staff)
    for path in ["/classes", "/bin-types"] {
      expect staff.post(path, vehicle("A", 0, 600)).status() == 400
      expect staff.post(path, vehicle("A", 1_800, 600)).int_at("id") == 1
      expect staff.put("{path}/1", vehicle("B", 18_000, 700)).status() == 204
      expect staff.put("{path}/2", vehicle("C", 18_000, 700)).status() == 404
      expect staff.get(path).json_at("items")
        == `[{"id":1,"name":"B","weight_kg":18000,"length_cm":700}]`
    }

    expect staff.post("/locomotives", locomotive("Tully", 2)).text_at("field") == "class_id"
    expect staff.post("/locomotives", locomotive("Tully", 1)).int_at("id") == 1
    expect staff.put("/locomotives/1", locomotive("Tully", 1, in_service: false)).status() == 204
    expect staff.get("/locomotives").json_at("items")
      == `[{"id":1,"name":"Tully","class_id":1,"in_service":false}]`
  })
}

test "one section joins two places, and its bridge limit can't be dropped by accident" {
  with_server(() => {
    staff = add_account("trevor", :track_staff)
    for place in [`{"name":"Mill"}`, `{"name":"Creek"}`] { _ = staff.post("/places", place) }
    expect staff.post("/sections", section("A", 1, 1)).status() == 400
    expect staff.post("/sections", section("A", 1, 3)).text_at("field") == "to_id"
    expect staff.post("/sections", `{"name":"A","from_id":1,"to_id":2}`).status() == 400
    expect staff.post("/sections", section("A", 1, 2, 90_000)).int_at("id") == 1
    expect staff.post("/sections", section("B", 2, 1)).status() == 409

    expect staff.put("/sections/1", `{"name":"B"}`).text_at("field") == "bridge_kg"
    expect staff.get("/sections").int_at("items.0.bridge_kg") == 90_000
    expect staff.put("/sections/1", `{"name":"B","bridge_kg":null}`).status() == 204
    expect staff.get("/sections").json_at("items.0.bridge_kg") == "null"

    _ = staff.post("/classes", vehicle("Light", 18_000, 600))
    expect staff.put("/sections/1/ratings/1", `{"forward_kg":1,"backward_kg":2}`).status() == 204
    one_way = `{"forward_kg":70000,"backward_kg":null}`
    expect staff.put("/sections/1/ratings/1", one_way).status() == 204
    expect staff.put("/sections/1/ratings/2", one_way).status() == 404
    expect staff.get("/sections/1/ratings").json_at("items")
      == `[{"section_id":1,"class_id":1,"forward_kg":70000,"backward_kg":null}]`
  })
}

// ## Fields that are left out of a PUT

test "leaving a field out doesn't close a siding, a loop or a direction" {
  with_branch(people => {
    (staff, officer) = (people.staff, people.officer)
    plan = officer.get("/runs/1/plan").body
    for (path, body, field) in [
      ("/places/{branch.flat}", `{"name":"Flat","loop_cm":19000}`, "has_siding"),
      ("/places/{branch.flat}", `{"name":"Flat","has_siding":true}`, "loop_cm"),
      ("/sections/2/ratings/1", `{"forward_kg":350000}`, "backward_kg"),
      ("/sections/2/ratings/1", `{"backward_kg":350000}`, "forward_kg"),
    ] {
      reply = staff.put(path, body)
      expect reply.status() == 400 and reply.text_at("field") == field
    }

    expect officer.get("/runs/1/plan").body == plan
    one_way = `{"forward_kg":350000,"backward_kg":null}`
    expect staff.put("/sections/2/ratings/1", one_way).status() == 204
    expect officer.get("/runs/1/plan").text_at("outcome") == "no_locomotive"
    expect staff.post("/places", `{"name":"Junction"}`).status() == 201
    expect staff.get("/places").json_at("items.4")
      == `{"id":5,"name":"Junction","has_siding":false,"loop_cm":null}`
  })
}

test "a field that's left out is refused before a row that's unknown, and null is explained" {
  with_branch(people => {
    for (path, body, field, meaning) in [
      ("/places/99", `{"name":"Far","has_siding":true}`, "loop_cm", "there's no loop"),
      ("/sections/99", `{"name":"Far"}`, "bridge_kg", "there's no bridge"),
      ("/sections/99/ratings/1", `{}`, "forward_kg", "the class may not run that way"),
      (
        "/sections/99/ratings/1",
        `{"forward_kg":1}`,
        "backward_kg",
        "the class may not run that way",
      ),
    ] {
      reply = people.staff.put(path, body)
      expect is_bad_field(reply, field)
      expect reply.text_at("error").ends_with("is needed, and is null if {meaning}")
    }

    whole = `{"name":"Far","has_siding":true,"loop_cm":null}`
    expect people.staff.put("/places/99", whole).status() == 404
  })
}

// The fields are read from the row as it's listed, so this covers any that are added.
test "every PUT needs each field that it replaces, and changes nothing without one" {
  path = each(restricted_routes.filter_map(((route, _)) => route.strip_prefix("PUT ")))
  (list, _) = path.cut_last('/')
  with_line(people => {
    staff = people.staff
    before = staff.get(list)
    var fields = json.decode<Map<Text, json.Tree>>(before.json_at("items.0"))
    is_rating = list.ends_with("/ratings")
    fixed: [Str] = if is_rating { ["section_id", "class_id"] } else { ["id", "from_id", "to_id"] }
    fields.retain((name, _) => not fixed.has(name))
    for name in fields.keys() {
      var others = copy fields
      _ = others.swap_remove(name)
      reply = staff.put(path, json.encode(others))
      expect (name, reply.status()) == (name, 400) and reply.text_at("field") == name
      expect staff.get(list).body == before.body
    }

    expect staff.put(path, json.encode(fields)).status() == 204
    expect staff.get(list).body == before.body
  })
}
