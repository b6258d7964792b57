import test_tabs { open_tab }

with test_tabs

test "keys choose tools, and the hint follows" {
  tab = open_tab("/")
  expect tab.attribute("Notch", "aria-pressed") == "true"
  tab.press("2")
  expect tab.attribute("Notch", "aria-pressed") == "false"
  expect tab.attribute("Raise", "aria-pressed") == "true"
  expect tab.is_visible(
    "Press a rim to build it up. Dam a pool's outlets, and it grows into a lake."
  )
}

test "the help opens and closes, and its switch is remembered" {
  tab = open_tab("/")
  crust = "Running water slowly builds up its spillways"
  tab.click("Help")
  expect tab.is_checked(crust)
  tab.click(crust)
  tab.click("Back to the hill")
  expect not tab.is_visible(crust)
  tab.press("?")
  expect not tab.is_checked(crust)
}
