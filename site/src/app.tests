import test_tabs { css, open_blank_tab, open_tab, wait }

with test_tabs

test "a browser with no GPU is told so" {
  expect open_tab("/").is_visible("This page needs a browser that has WebGPU.")
}

test "pale stone stands against a dark sky and sea" {
  tab = open_blank_tab()
  tab.add_gpu()
  tab.resize(500, 300)
  tab.visit("/")
  wait(50ms)
  expect tab.color_at(css("canvas"), 250.0, 150.0).r > 100
  expect tab.color_at(css("canvas"), 480.0, 10.0).r < 50
  expect tab.color_at(css("canvas"), 480.0, 290.0).r < 50
}
