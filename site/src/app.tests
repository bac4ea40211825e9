import test_tabs
import ./testing/windows { open_page }

with test_tabs

test "nothing breaks under random use" {
  set_time_limit(3m)
  tab = open_page()
  tab.set_frame_rate(4)
  tab.run_random_steps(60)
}
