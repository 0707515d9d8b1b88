// Scenes in which a board hangs up at a bundle.
import server/scenarios
import ./club { answer_bundles, deliver, neighbor, post, roomy, status, with_config }

with scenarios

fn crash_at_2() -> List<List<Int>> {
  answer_bundles("barn", ids => if ids.has(2) { :hang_up } else { :confirm })
}

test "a post that crashes a board is offered alone, and then goes behind the rest" {
  with_config(roomy(neighbor("barn")), () => {
    deliver("attic", [post(1), post(2), post(3), post(4)])
    for _ in 0..2 { expect crash_at_2() == [[1, 2, 3, 4]] }
    expect crash_at_2() == [[1], [2]]

    deliver("attic", [post(5), post(6)])
    expect crash_at_2() == [[3], [4], [2]]
    expect crash_at_2() == [[5, 6], [2]]
    expect status().contains("barn: 1 waiting;")

    expect answer_bundles("barn", _ => :confirm) == [[2]]
    expect status().contains("barn: 0 waiting;")
    expect answer_bundles("den", _ => :confirm) == [[1, 2, 3, 4, 5, 6]]
  })
}
