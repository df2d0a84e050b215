import test_tabs
import ./testing/tabs { open_game, start_ball }

with test_tabs

test "clicking about at random breaks nothing" {
  set_time_limit(2m)
  start_ball(open_game(), :vicarage).run_random_steps(60)
}
