import test_tabs { css, open_tab }

with test_tabs

test "a sample replaces the design, and Undo brings that back" {
  tab = open_tab("/")
  expect tab.is_visible("8 colors") and tab.is_disabled("Undo")
  tab.click("Moth, on dark paper")
  expect tab.is_visible("6 colors")
  tab.click("Undo")
  expect tab.is_visible("8 colors")
  tab.click("Redo")
  expect tab.is_visible("6 colors") and tab.is_disabled("Redo")
}
