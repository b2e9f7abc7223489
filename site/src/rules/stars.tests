import ./helpers { played }
import ./level { Thump }
import ./levels { first_order }

fn goals_met(thumps: [Thump]) -> List<Goal> {
  attempt = played(first_order, thumps)
  Goal.all.filter(goal => goal.is_met_by(attempt))
}

test "each goal is judged by itself, and none is met until the round is won" {
  expect goals_met([Thump(40, 42, 39)]) == [:serve_all, :make_par, :spill_nothing]
  expect goals_met([Thump(40, 42, 10), Thump(40, 42, 39)]) == [:serve_all, :spill_nothing]
  expect goals_met([Thump(40, 42, 45)]) == [:serve_all, :make_par]
  expect goals_met([Thump(40, 42, 10)]).is_empty()
}
