// These tests run the real server beside an empty database, on a simulated network and clock.
import json
import keys { FakeKeys }
import server/db { Schema }
import server/scenarios { Reply, TestClient, anonymous, as_user }
import server/test_db

with scenarios

const admin_token: Str = "the admin's token for tests"

// The test database accepts any client, so its password is empty.
with Keys, KeyChecks =
  FakeKeys.with_keys([("DATABASE_URL", "".bytes), ("ADMIN_TOKEN", admin_token.bytes)])

fn with_server(scene: fn()) { test_db.run(main, database.Migrations.steps, scene) }

// ## Accounts

fn with_token(name: Str, token: Str) -> TestClient {
  as_user(name).with_header("authorization", "Bearer {token}")
}

fn admin() -> TestClient { with_token("admin", admin_token) }

fn add_account(name: Str, role: Role) -> TestClient {
  body = json.object().text("name", name).text("role", role.name).finish()
  id = admin().post("/accounts", body).int_at("id")
  with_token(name, admin().post("/accounts/{id}/token", "").text_at("token"))
}

test "only an admin hands out tokens, and a new token ends the last one" {
  with_server(() => {
    tess = add_account("tess", :traffic_officer)
    expect tess.get("/places").status() == 200 and anonymous().get("/places").status() == 401
    expect tess.post("/accounts/2/token", "").status() == 403
    expect admin().post("/accounts/2/token", "").status() == 201
    expect tess.get("/places").status() == 401
  })
}

// ## The railway

test "only track staff add a place" {
  with_server(() => {
    (staff, grower) = (add_account("trevor", :track_staff), add_account("gina", :grower))
    place = `{"name":"Creek","has_siding":true,"loop_cm":4000}`
    expect grower.post("/places", place).status() == 403
    expect admin().post("/places", place).status() == 403
    expect staff.post("/places", place).status() == 201
    expect staff.post("/places", place).status() == 409
    expect staff.post("/places", `{"name":"Flat","loop_cm":0}`).status() == 400
    expect grower.get("/places").json_at("items")
      == `[{"id":1,"name":"Creek","has_siding":true,"loop_cm":4000}]`
  })
}
