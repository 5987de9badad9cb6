// Accounts and their tokens.
import server/scenarios { anonymous }
import ../fixtures/requests { add_account, admin }
import ../main { with_server }

with main

test "only an admin hands out tokens, and a new token ends the last one" {
  with_server(() => {
    tess = add_account("tess", :traffic_officer)
    expect tess.get("/places").status() == 200 and anonymous().get("/places").status() == 401
    expect tess.post("/accounts/2/token", "").status() == 403
    expect admin().post("/accounts/2/token", "").status() == 201
    expect tess.get("/places").status() == 401
  })
}

test "the first admin can't be given a second token" {
  with_server(() => {
    reply = admin().post("/accounts/1/token", "")
    expect reply.status() == 409 and reply.text_at("code") == "token_is_a_setting"

    // Any other admin's token can be replaced.
    ada = add_account("ada", :admin)
    expect ada.post("/accounts/2/token", "").status() == 201
    expect ada.get("/places").status() == 401
  })
}

test "an admin sees who has access, a page at a time, and nothing of their tokens" {
  with_server(() => {
    others = [
      add_account("Trevor", :track_staff),
      add_account("Gina", :grower),
      add_account("Tess", :traffic_officer),
    ]
    first = admin().get("/accounts?limit=3")
    expect first.json_at("items")
      == `[{"id":1,"name":"admin","role":"admin"},{"id":2,"name":"Trevor","role":"track_staff"},`
        + `{"id":3,"name":"Gina","role":"grower"}]`
    expect admin().get("/accounts?limit=3&after={first.text_at("next")}").json_at("items")
      == `[{"id":4,"name":"Tess","role":"traffic_officer"}]`
    for other in others { expect other.get("/accounts").status() == 403 }
  })
}
