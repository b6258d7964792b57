import test_tabs { css, open_tab }

with test_tabs

test "keys choose tools, and the hint follows" {
  tab = open_tab("/")
  expect tab.attribute("Notch", "aria-pressed") == "true"
  tab.press("2")
  expect tab.attribute("Notch", "aria-pressed") == "false"
  expect tab.attribute("Raise", "aria-pressed") == "true"
  expect tab.is_visible(
    "Press a rim to build it up. Dam a pool's outlets, and it grows into a lake."
  )
}

test "the help opens and closes, and its switch is remembered" {
  tab = open_tab("/")
  crust = "Running water slowly builds up its spillways"
  tab.click("Help")
  expect tab.is_checked(crust)
  tab.click(crust)
  tab.click("Back to the hill")
  expect not tab.is_visible(crust)
  tab.press("?")
  expect not tab.is_checked(crust)
}

test "the help explains routes, and says that growth can turn one" {
  tab = open_tab("/")
  tab.click("Help")
  expect tab.has_text(css("dialog"), "Point at a basin to see its route")
  expect tab.has_text(css("dialog"), "Spillways grow, and that can turn a route later.")
}

test "the help explains Undo" {
  tab = open_tab("/")
  tab.click("Help")
  expect tab.has_text(css("dialog"), "takes back the last press that changed a rim or a spring.")
}

test "each key presses its own button" {
  tab = open_tab("/")
  tab.click("Raise")
  for (key, label) in [
    ("3", "Look"), ("1", "Notch"), ("s", "Streams"), ("p", "Pause"), ("f", "Fast forward"),
  ] {
    expect tab.attribute(label, "aria-pressed") == "false"
    tab.press(key)
    expect tab.attribute(label, "aria-pressed") == "true"
  }
}

test "spillways that were told not to grow stay that way on a new hill" {
  tab = open_tab("/")
  crust = "Running water slowly builds up its spillways"
  for label in ["Help", crust, "Back to the hill", "New hill", "Start anew", "Help"] {
    tab.click(label)
  }

  expect not tab.is_checked(crust)
}

test "holding P down leaves the hill paused" {
  tab = open_tab("/")
  tab.key_down("p")
  tab.key_repeat("p")
  expect tab.attribute("Pause", "aria-pressed") == "true"
}

test "a shortcut that's held down acts just once" {
  (tab, key) = (open_tab("/"), all[each(0..all.size)].keys)
  tab.key_down(key)
  shown = tab.screen()
  tab.key_repeat(key)
  expect tab.screen() == shown
}
