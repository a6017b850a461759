import sql { Sql }
import server/scenarios { TestClient, anonymous, becomes_true, set_peer }
import server/test_db
import ./scenes { with_upgrade, conflict, created, supervisor, technician, with_server, with_token }

with scenarios

test "only supervisors hand out tokens, and a new token ends the last one" {
  with_server(() => {
    ann = technician("ann")
    expect ann.get("/buildings").status() == 200 and anonymous().get("/buildings").status() == 401
    expect ann.post("/accounts/2/token", "").status() == 403
    expect supervisor().post("/accounts/2/token", "").status() == 201
    expect ann.get("/buildings").status() == 401
  })
}

test "someone who has left loses their token, and keeps their name" {
  with_server(() => {
    ann = technician("ann")
    expect supervisor().delete("/accounts/2/token").status() == 204
    expect ann.get("/buildings").status() == 401
    expect supervisor().get("/accounts").json_at("items.1")
      == `{"id":2,"name":"ann","role":"technician"}`
  })
}

test "the admin's token is a setting, so nobody is told that it was revoked or replaced" {
  with_server(() => {
    expect conflict(supervisor().delete("/accounts/1/token")) == "token_is_a_setting"
    expect conflict(supervisor().post("/accounts/1/token", "")) == "token_is_a_setting"
  })
}

test "an upgrade ends a second token that the admin was issued, and nobody else's" {
  saved: List<Sql> = [
    "update account set token_hash = 'one'",
    "insert into account (name, role, token_hash) values ('ann', 'technician', 'other')",
  ]

  with_upgrade(from: :admin_has_no_stored_token, saved, () => {
    expect test_db.rows("select name from account where token_hash is not null") == [["ann"]]
  })
}

test "on any account, a change of token that succeeds signs out whoever had the last one" {
  (holder, is_revoked) = (each(0..3), each(false, true))
  with_server(() => {
    // An account's id is its position plus one.
    clients = [supervisor(), technician("ann"), new_supervisor()]
    (boss, path) = (new_supervisor(), "/accounts/{holder + 1}/token")
    reply = if is_revoked { boss.delete(path) } else { boss.post(path, "") }
    for at, client in clients {
      is_signed_out = at == holder and reply.status() < 300
      expect client.get("/buildings").status() == if is_signed_out { 401 } else { 200 }
    }

    if holder > 0 {
      expect reply.status() == if is_revoked { 204 } else { 201 }
    }
  })
}

fn new_supervisor() -> TestClient {
  id = created(supervisor().post("/accounts", `{"name":"bo","role":"supervisor"}`))
  with_token("supervisor {id}", supervisor().post("/accounts/{id}/token", "").text_at("token"))
}

test "nobody is let in or told that their token is wrong while the database is down" {
  with_server(() => {
    ann = technician("ann")
    set_peer("sql", :down)
    expect ann.get("/buildings").status() == 503
    set_peer("sql", :ok)
    expect becomes_true(1m, () => ann.get("/buildings").status() == 200)
  })
}
