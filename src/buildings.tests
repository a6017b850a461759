import server/scenarios
import ./scenes { new_building, conflict, supervisor, with_server }

with scenarios

test "each building has a name of its own" {
  with_server(() => {
    _ = new_building("Library")
    expect conflict(supervisor().post("/buildings", `{"name":"Library"}`)) == "name_taken"
    expect supervisor().post("/buildings", `{"name":"Library "}`).status() == 400
    expect supervisor().get("/buildings").json_at("items") == `[{"id":1,"name":"Library"}]`
  })
}
