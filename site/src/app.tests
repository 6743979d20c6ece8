import test_tabs { css, open_blank_tab, wait }

test "the page opens on blue water" with test_tabs {
  tab = open_blank_tab()
  tab.add_gpu()
  tab.resize(400, 300)
  tab.visit("/")
  wait(50ms)
  color = tab.color_at(css("canvas"), 5.0, 5.0)
  expect color.b > color.g > color.r + 10
}
