import test_tabs { open_tab }

test "sound stays off once it's turned off" with test_tabs {
  tab = open_tab("/")
  tab.click("Turn sound off")
  tab.reload()
  expect tab.is_visible("Turn sound on")
}
