// Scenes about what the log says, and what it must never say.
import server/scenarios { checkpoint }
import ./club { call_in, deliver, neighbor, post, private, roomy, say, with_config }

with scenarios

test "a refusal is logged with its board and its message, but not with its reason" {
  with_config(roomy(neighbor("barn")), () => {
    since = checkpoint()
    long = "x".repeat(3000)
    letter = private("barn", "1").replace("Disk", long).replace("Still for sale?", "SECRET")
    deliver("attic", [letter, post(1, body: long)])
    call_in("barn")
    refusal = "REFUSED hub/barn-word stuck on: SECRET\n"
    expect say("barn", "DONE\n").starts_with("BUNDLE 1\n")
    expect say("barn", refusal).starts_with("BUNDLE 2\n")
    expect say("barn", refusal) == "DONE\n"

    expect not since.was_logged("SECRET") and not since.was_logged("barn-word")
    expect since.log_lines().filter(line => line.starts_with("kept")) == [
      "kept bundle 1, which barn refused",
      "kept the private message to barn from attic with id 1, which barn refused",
      "kept bundle 2, which barn refused",
      "kept the post in c64 from attic with id 1, which barn refused",
    ]
  })
}
