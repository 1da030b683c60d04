import test_tabs { css, open_tab }
import ./browsing { go_to, open_with }
import ./rules/audit
import ./rules/changes
import ./rules/fixtures { small }
import ./rules/project

with test_tabs

test "every screen fits a phone" {
  tab = open_tab("/")
  tab.resize(390, 800)
  for screen in Screen.all {
    go_to(tab, screen.title)
    expect not tab.overflows_horizontally(css("html"))
  }
}

test "random use of any screen breaks neither the page nor the rules" {
  set_time_limit(5m)
  tab = open_with(changes.settle(small()))
  go_to(tab, Screen.all[each(0..6)].title)
  tab.run_random_steps(40)
  expect project.from_json(tab.stored(:local, "rack") else "").map(saved => audit.faults(saved))
    == []
}
