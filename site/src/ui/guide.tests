import test_tabs { role }
import ../viewer { open_desert }

with test_tabs

test "the field guide explains the marks, and lists the keys" {
  set_time_limit(10m)
  tab = open_desert()
  tab.click("Field guide")
  expect tab.has_text(role(:dialog), "A white ring and a dashed thread mark a scout")
  expect tab.has_text(role(:dialog), "Steer the falcon north")
  for words in [
    "A blue ring at a nest is a brood drinking",
    "A tap on sand close to a pool refills that pool",
    "A season is five days",
    "Opening or refilling a pool spends a shower",
    "Undo or the key U takes it back",
    "Take back your latest shower",
    "too far behind to fledge this season",
    "Season opens the record",
    "Show or hide the map of broods",
  ] {
    expect tab.has_text(role(:dialog), words)
  }

  tab.click("Close")
  expect tab.count(role(:dialog)) == 0
}
