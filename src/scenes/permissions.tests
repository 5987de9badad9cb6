// Who may do what, and what one grower can learn of another.
import json
import server/access_test { Customer }
import server/scenarios { TestClient, anonymous }
import server/two_worlds
import ../access { Role }
import ../fixtures/line { with_line }
import ../fixtures/requests {
  add_account, admin, book, correct, locomotive, propose, report, section, vehicle,
}
import ../main { with_server }

with main

fn with_track(scene: fn()) { with_line(_ => scene()) }

// ## Roles

// Each route that's for some roles only, with those roles.
pub const restricted_routes: List<(Text, List<Role>)> = [
  ("GET /accounts", [:admin]),
  ("POST /accounts", [:admin]),
  ("POST /accounts/99/token", [:admin]),
  ("POST /places", [:track_staff]),
  ("PUT /places/1", [:track_staff]),
  ("POST /sections", [:track_staff]),
  ("PUT /sections/1", [:track_staff]),
  ("PUT /sections/1/ratings/1", [:track_staff]),
  ("POST /classes", [:track_staff]),
  ("PUT /classes/1", [:track_staff]),
  ("POST /bin-types", [:track_staff]),
  ("PUT /bin-types/1", [:track_staff]),
  ("POST /locomotives", [:track_staff]),
  ("PUT /locomotives/1", [:track_staff]),
  ("POST /reports", [:grower]),
  ("GET /reports", [:grower, :traffic_officer]),
  ("GET /reports/1", [:grower, :traffic_officer]),
  ("PATCH /reports/1", [:grower, :traffic_officer]),
  ("GET /runs", [:traffic_officer]),
  ("POST /runs", [:traffic_officer]),
  ("GET /runs/1", [:traffic_officer]),
  ("GET /runs/1/plan", [:traffic_officer]),
  ("GET /runs/1/trains", [:traffic_officer]),
  ("POST /runs/1/trains", [:traffic_officer]),
  ("POST /runs/1/book", [:traffic_officer]),
  ("POST /runs/1/complete", [:traffic_officer]),
  ("POST /runs/1/cancel", [:traffic_officer]),
  ("GET /warnings", [:traffic_officer]),
]

fn status_of(client: TestClient, route: Str) -> Int {
  (method, rest) = route.cut(' ')
  path = rest else panic("a route has a path")
  reply = match method {
    "GET" => client.get(path)
    "POST" => client.post(path, `{}`)
    "PUT" => client.put(path, `{}`)
    else => client.patch(path, `{}`)
  }

  reply.status()
}

test "each route refuses the roles that it isn't for" {
  role = each(Role.all)
  with_server(() => {
    client = add_account("someone", role)
    for (route, roles) in restricted_routes {
      expect (route, status_of(client, route) != 403) == (route, roles.has(role))
      expect status_of(anonymous(), route) == 401
    }
  })
}

// Sends each of track staff's requests once, for the access test to copy.
fn extend_railway(staff: TestClient, name: Str) {
  place = json.object().put("name", name).put("has_siding", false).int("loop_cm", none).finish()
  for (path, body) in [
    ("/places", place),
    ("/classes", vehicle(name, 18_000, 600)),
    ("/bin-types", vehicle(name, 6_000, 300)),
    ("/locomotives", locomotive(name, 1)),
  ] {
    id = staff.post(path, body).int_at("id")
    expect staff.put("{path}/{id}", body).status() == 204
    if path != "/places" { continue }

    spur = "/sections/{staff.post("/sections", section(name, id, line.mill)).int_at("id")}"
    expect staff.put(spur, json.object().put("name", name).put("bridge_kg", 1).finish()).status()
      == 204
    expect staff.put("{spur}/ratings/1", `{"forward_kg":1,"backward_kg":null}`).status() == 204
  }
}

// Each role is refused by every route but those listed here, so this covers routes that are added.
fn set_up_roles(name: Str) -> Customer {
  (staff, officer) =
    (add_account("{name} staff", :track_staff), add_account("{name} officer", :traffic_officer))
  grower = add_account(name, :grower)
  extend_railway(staff, name)
  wanted = [line.ridge, line.creek].map(siding_id => (report(grower, siding_id, 5).int_at("id"), 1))
  run_id = propose(officer, line.to_the_mill).int_at("id")
  expect book(officer, run_id, line.tully, wanted).status() == 200
  expect officer.post("/runs/{run_id}/complete", "").status() == 200

  // The test copies these, since it might cancel the run before it tried them by itself.
  proposed_id = propose(officer, line.to_the_mill).int_at("id")
  for query in ["plan?locomotive_id={line.tully}", "trains?locomotive_ids={line.tully}"] {
    expect officer.get("/runs/{proposed_id}/{query}").status() == 200
  }

  railway_routes = "/places/* /sections/* /classes/* /bin-types/* /locomotives/*"
  Customer {
    people: [officer, staff, grower],
    staff: [admin()],
    staff_only: ["/accounts/*"],
    refused: [
      (grower, "POST PUT PATCH DELETE /* except /reports/*"),
      (grower, "GET /* except /reports/* /healthz {railway_routes}"),
      (staff, "/* except /healthz {railway_routes}"),
      (officer, "POST PUT PATCH DELETE /* except /runs/* /reports/:id"),
    ],
  }
}

test "no route, however new, is open to a role that it isn't listed for" {
  set_time_limit(5m)
  access_test.run(with_track, set_up_roles, [:shared("/*")])
}

// ## Growers

fn set_up_grower(name: Str) -> Customer {
  grower = add_account(name, :grower)
  for siding_id in [line.ridge, line.creek] { _ = report(grower, siding_id, 5) }
  _ = grower.get("/reports?after={grower.get("/reports?limit=1").text_at("next")}")
  Customer { people: [grower] }
}

// This finds each route by itself, and fails if one grower can see or change another's data.
test "each route keeps growers apart" {
  set_time_limit(5m)
  access_test.run(with_track, set_up_grower, [
    :shared("/places/*"),
    :shared("/sections/*"),
    :shared("/classes/*"),
    :shared("/bin-types/*"),
    :shared("/locomotives/*"),
    :shared_input("POST /reports", "siding_id"),
    :shared_input("POST /reports", "bin_type_id"),
    // The tests of roles show that no grower can call these.
    :untested("/accounts/*"),
    :untested("/runs/*"),
    :untested("/warnings"),
  ])
}

// The owner of the secret is Ann, and her neighbor Bo tries to learn it.
fn with_neighbors(
  except: [Str],
  scene: concurrent fn(edit two_worlds.Worlds, TestClient, TestClient),
) {
  two_worlds.run(with_track, worlds => {
    (ann, bo) = (add_account("ann", :grower), add_account("bo", :grower))
    _ = report(bo, line.ridge, 2)
    scene(edit worlds, ann, bo)
    for bins in [0, 4, 10] { _ = correct(bo, 2, bins: bins) }

    worlds.also_get(["/reports?limit=1", "/reports?siding_id={line.ridge}", "/reports?open=true"])
  }, except)
}

// Ids come from one counter, so adding a report tells a grower how many there are (NOTES.md).
test "a grower can't tell that another has a report, except by adding one" {
  set_time_limit(5m)
  with_neighbors(except: ["POST /reports"], (worlds, ann, bo) => {
    _ = worlds.secretly(owner: ann, outsiders: [bo], () => report(ann, line.ridge, 5))
  })
}

test "a grower can't tell what another's report says, or whether its bins are booked" {
  set_time_limit(5m)
  with_neighbors(except: [], (worlds, ann, bo) => {
    officer = add_account("omar", :traffic_officer)
    _ = propose(officer, line.to_the_mill)
    _ = worlds.secretly_either(
      owner: ann,
      outsiders: [bo],
      () => report(ann, line.creek, 9, "2027-03-01T01:00:00Z"),
      () => {
        _ = report(ann, line.ridge, 5)
        book(officer, 1, line.tully, [(2, 3)])
      },
    )
  })
}
