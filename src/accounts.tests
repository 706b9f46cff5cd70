import server/scenarios { anonymous }
import ./club { add_member, steward, with_server, with_token }

with scenarios

test "only stewards add accounts" {
  with_server(() => {
    expect anonymous().post("/accounts", `{"name":"bo"}`).status() == 401
    expect add_member("ann").post("/accounts", `{"name":"bo"}`).status() == 403

    added = steward().post("/accounts", `{"name":"sam","role":"steward"}`)
    sam = with_token("sam", added.text_at("token"))
    expect sam.post("/accounts", `{"name":"bo"}`).status() == 201
  })
}

test "a name can't be blank, or differ from another only in case or padding" {
  with_server(() => {
    _ = add_member("Ann")
    expect steward().post("/accounts", `{"name":" aNN "}`).text_at("code") == "name_taken"
    expect steward().post("/accounts", `{"name":" "}`).status() == 400
  })
}

test "a steward finds an account and replaces its token, which ends the last one" {
  with_server(() => {
    ann = add_member("ann")
    expect steward().get("/accounts").json_at("items.1") == `{"id":2,"name":"ann","role":"member"}`
    expect ann.post("/accounts/2/token", "").status() == 403
    expect steward().post("/accounts/3/token", "").status() == 404

    renewed = with_token("ann", steward().post("/accounts/2/token", "").text_at("token"))
    expect ann.get("/accounts").status() == 401
    expect renewed.get("/accounts").status() == 403
  })
}
