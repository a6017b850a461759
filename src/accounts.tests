import server/scenarios { anonymous }
import ./scenes { conflict, supervisor, technician, with_server }

with scenarios

test "only supervisors hand out tokens, and a new token ends the last one" {
  with_server(() => {
    ann = technician("ann")
    expect ann.get("/buildings").status() == 200 and anonymous().get("/buildings").status() == 401
    expect ann.post("/accounts/2/token", "").status() == 403
    expect supervisor().post("/accounts/2/token", "").status() == 201
    expect ann.get("/buildings").status() == 401
  })
}

test "someone who has left loses their token, and keeps their name" {
  with_server(() => {
    ann = technician("ann")
    expect supervisor().delete("/accounts/2/token").status() == 204
    expect ann.get("/buildings").status() == 401
    expect supervisor().get("/accounts").json_at("items.1")
      == `{"id":2,"name":"ann","role":"technician"}`
  })
}

test "the admin's token is a setting, so nobody is told that it was revoked or replaced" {
  with_server(() => {
    expect conflict(supervisor().delete("/accounts/1/token")) == "token_is_a_setting"
    expect conflict(supervisor().post("/accounts/1/token", "")) == "token_is_a_setting"
  })
}
