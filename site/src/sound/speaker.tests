import test_tabs { open_tab, wait }
import ../support/player { says }

expect start_time(5125.0, 5000.0, 2.0) == 2.125
expect start_time(5000.0, 5000.0, 2.0) == 2.0
expect start_time(4900.0, 5000.0, 2.0) == 2.0

expect steadied(none, 700.0) == 700.0
expect steadied(700.0, 710.0).is_near(700.1, 0.001)
expect steadied(700.0, 9000.0) == 9000.0

// The other page tests use a recorder. Here, a call that Web Audio refuses would be a panic.
test "the real instruments get through a whole dance" with test_tabs {
  set_time_limit(120s)
  tab = open_tab("/")
  tab.set_frame_rate(1)
  tab.click("Show me two")
  wait(10s)
  expect says(tab).starts_with("The whole band is playing")
  tab.click("Stop showing two")
  wait(6s)
  expect says(tab) == "And that's the dance. Stomp to start another."
}
