import server/scenarios { anonymous }
import ./club { add_member, steward, with_server, with_token }

with scenarios

test "only stewards add accounts" {
  with_server(() => {
    expect anonymous().post("/accounts", `{"name":"bo"}`).status() == 401
    expect add_member("ann").post("/accounts", `{"name":"bo"}`).status() == 403

    added = steward().post("/accounts", `{"name":"sam","role":"steward"}`)
    sam = with_token("sam", added.text_at("token"))
    expect sam.post("/accounts", `{"name":"bo"}`).status() == 201
  })
}

test "a steward finds an account in the list" {
  with_server(() => {
    _ = add_member("ann")
    expect steward().get("/accounts").json_at("items.1") == `{"id":2,"name":"ann","role":"member"}`
  })
}
