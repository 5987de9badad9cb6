// These tests run the real server beside an empty database, on a simulated network and clock.
import json
import keys { FakeKeys }
import server/db { Schema }
import server/scenarios { Reply, TestClient, anonymous, as_user }
import server/test_db

with scenarios

const admin_token: Str = "the admin's token for tests"

// The test database accepts any client, so its password is empty.
with Keys, KeyChecks =
  FakeKeys.with_keys([("DATABASE_URL", "".bytes), ("ADMIN_TOKEN", admin_token.bytes)])

fn with_server(scene: fn()) { test_db.run(main, database.Migrations.steps, scene) }

// ## Accounts

fn with_token(name: Str, token: Str) -> TestClient {
  as_user(name).with_header("authorization", "Bearer {token}")
}

fn admin() -> TestClient { with_token("admin", admin_token) }

fn add_account(name: Str, role: Role) -> TestClient {
  body = json.object().text("name", name).text("role", role.name).finish()
  id = admin().post("/accounts", body).int_at("id")
  with_token(name, admin().post("/accounts/{id}/token", "").text_at("token"))
}

test "only an admin hands out tokens, and a new token ends the last one" {
  with_server(() => {
    tess = add_account("tess", :traffic_officer)
    expect tess.get("/places").status() == 200 and anonymous().get("/places").status() == 401
    expect tess.post("/accounts/2/token", "").status() == 403
    expect admin().post("/accounts/2/token", "").status() == 201
    expect tess.get("/places").status() == 401
  })
}

// ## The railway

test "only track staff add a place" {
  with_server(() => {
    (staff, grower) = (add_account("trevor", :track_staff), add_account("gina", :grower))
    place = `{"name":"Creek","has_siding":true,"loop_cm":4000}`
    expect grower.post("/places", place).status() == 403
    expect admin().post("/places", place).status() == 403
    expect staff.post("/places", place).status() == 201
    expect staff.post("/places", place).status() == 409
    expect staff.post("/places", `{"name":"Flat","loop_cm":0}`).status() == 400
    expect grower.get("/places").json_at("items")
      == `[{"id":1,"name":"Creek","has_siding":true,"loop_cm":4000}]`
  })
}

fn vehicle(name: Str, weight_kg: Int, length_cm: Int) -> Text {
  json.object().put("name", name).put("weight_kg", weight_kg).put("length_cm", length_cm).finish()
}

fn locomotive(name: Str, class_id: Int, in_service: Bool = true) -> Text {
  json.object().put("name", name).put("class_id", class_id).put("in_service", in_service).finish()
}

test "track staff record and correct the rolling stock" {
  with_server(() => {
    staff = add_account("trevor", :track_staff)
    for path in ["/classes", "/bin-types"] {
      expect staff.post(path, vehicle("A", 0, 600)).status() == 400
      expect staff.post(path, vehicle("A", 1_800, 600)).int_at("id") == 1
      expect staff.put("{path}/1", vehicle("B", 18_000, 700)).status() == 204
      expect staff.put("{path}/2", vehicle("C", 18_000, 700)).status() == 404
      expect staff.get(path).json_at("items")
        == `[{"id":1,"name":"B","weight_kg":18000,"length_cm":700}]`
    }

    expect staff.post("/locomotives", locomotive("Tully", 2)).text_at("field") == "class_id"
    expect staff.post("/locomotives", locomotive("Tully", 1)).int_at("id") == 1
    expect staff.put("/locomotives/1", locomotive("Tully", 1, in_service: false)).status() == 204
    expect staff.get("/locomotives").json_at("items")
      == `[{"id":1,"name":"Tully","class_id":1,"in_service":false}]`
  })
}

fn section(name: Str, from_id: Int, to_id: Int, bridge_kg: Int? = none) -> Text {
  body = json.object().put("name", name).put("from_id", from_id).put("to_id", to_id)
  body.put("bridge_kg", bridge_kg).finish()
}

test "one section joins two places, and its bridge limit can't be dropped by accident" {
  with_server(() => {
    staff = add_account("trevor", :track_staff)
    for place in [`{"name":"Mill"}`, `{"name":"Creek"}`] { _ = staff.post("/places", place) }
    expect staff.post("/sections", section("A", 1, 1)).status() == 400
    expect staff.post("/sections", section("A", 1, 3)).text_at("field") == "to_id"
    expect staff.post("/sections", `{"name":"A","from_id":1,"to_id":2}`).status() == 400
    expect staff.post("/sections", section("A", 1, 2, 90_000)).int_at("id") == 1
    expect staff.post("/sections", section("B", 2, 1)).status() == 409

    expect staff.put("/sections/1", `{"name":"B"}`).text_at("field") == "bridge_kg"
    expect staff.get("/sections").int_at("items.0.bridge_kg") == 90_000
    expect staff.put("/sections/1", `{"name":"B","bridge_kg":null}`).status() == 204
    expect staff.get("/sections").json_at("items.0.bridge_kg") == "null"

    _ = staff.post("/classes", vehicle("Light", 18_000, 600))
    expect staff.put("/sections/1/ratings/1", `{"forward_kg":1,"backward_kg":2}`).status() == 204
    expect staff.put("/sections/1/ratings/1", `{"forward_kg":70000}`).status() == 204
    expect staff.put("/sections/1/ratings/2", `{"forward_kg":70000}`).status() == 404
    expect staff.get("/sections/1/ratings").json_at("items")
      == `[{"section_id":1,"class_id":1,"forward_kg":70000,"backward_kg":null}]`
  })
}
