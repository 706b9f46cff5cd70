// A member's changes take turns, and wait for them here, with no database connection. Otherwise a
// flood of them would hold every connection, and use up the pauses that the database library grants
// to a transaction that keeps conflicting, so that other members' changes were refused.
import error
import server/http { Arrived, OrderSteps }
import server/slots
import ./access { Login }

// This counts those that are waiting, since each has one of the server's slots for requests.
const going = slots.Limit { name: "changes", max_per_key: 20 }

pub data MembersTakeTurns { max_body: Size }

pub MembersTakeTurns is http.Order<Login> {
  fn answer(self, edit arrived: Arrived<Login>, steps: OrderSteps<Login>) -> http.Response {
    arrived.require_path()
    route = arrived.require_route()
    if not route.writes { return arrived.run(steps, route) }
    member_id = arrived.caller()?.member_id() else return arrived.run(steps, route)

    // A body that stalls mustn't hold a turn. If it's too large, `run` says so in the usual order.
    arrived.read_body(steps, @max_body) catch error.Error { status: 413, .. } {}

    slots.try_run(going, "{member_id}", () => {
      slots.run_when_free("turn of {member_id}", () => 1, forever, () => arrived.run(steps, route))
        else fail error.unavailable("That member's earlier changes took too long.")
    }) else fail error.new(429, "You have too many changes on their way.", code: "too_many_changes")
  }
}
