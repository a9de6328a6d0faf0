import test_tabs { open_tab, role }

with test_tabs

test "four children hold the corners, and the fifth is in the middle" {
  tab = open_tab("/")
  for place in [
    "Ada is at the tree",
    "Bo is at the swings",
    "Cleo is at the sandpit",
    "Dev is at the bench",
    "Effie is at the middle",
  ] {
    expect tab.is_visible(role(:img, place))
  }
}
