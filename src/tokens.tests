// Hands out tokens in generated orders, by every way that there is, and tries all of them.
import server/scenarios { TestClient }
import ./club { add_member, add_steward, steward, with_server, with_token }

with scenarios

// The admin, a steward and a member, in the order of their ids.
type Who = Int where 0 <= it <= 2
type WhichSteward = Int where 0 <= it <= 1
type Step = replace_token(WhichSteward, Who) | change_admin_setting
type Steps = List<Step> where it.size <= 6

test "each account has just one token that works, and it's the last that was handed out" (
  steps: Steps,
) {
  set_time_limit(2m)
  with_server(() => {
    var current: List<TestClient> = [steward(), add_steward("sam"), add_member("ann")]
    var ended = List<TestClient>()
    for at, step in steps {
      (who, token) = match step {
        :replace_token(sender, owner) => {
          reply = current[sender].post("/accounts/{owner + 1}/token", "")
          if owner == 0 and reply.status() == 409 { continue }
          (owner, reply.text_at("token"))
        }
        :change_admin_setting => {
          setting = "the admin's token from step {at}"
          scenarios.start(["ADMIN_TOKEN={setting}"])
          (0, setting)
        }
      }

      ended.push(replace(edit current[who], with_token("step {at}", token)))
      for client in current { expect client.get("/matches").status() == 200 }
      for client in ended { expect client.get("/matches").status() == 401 }
    }
  })
}
