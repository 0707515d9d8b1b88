// Rule 8: a board refuses a bundle that the hub offers.
import server/scenarios { checkpoint }
import ./club { call_in, neighbor, roomy, say, with_config }

with scenarios

test "a refusal in place of DONE is logged with its board" {
  with_config(roomy(neighbor("barn")), () => {
    since = checkpoint()
    call_in("barn")
    expect say("barn", "REFUSED stuck\n") == ""
    expect since.was_logged("call ended: out of turn, barn refused a bundle")
  })
}
