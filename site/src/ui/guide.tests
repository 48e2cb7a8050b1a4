import test_tabs { css, role }
import ../viewer { open_desert }

with test_tabs

test "the field guide explains the marks, and lists the keys" {
  set_time_limit(10m)
  tab = open_desert()
  tab.click("Field guide")
  expect tab.has_text(role(:dialog), "A white ring and a dashed thread mark a scout")
  expect tab.has_text(role(:dialog), "Steer the falcon north")
  tab.click("Close")
  expect tab.count(role(:dialog)) == 0
}
