import test_tabs { css, open_tab, role }

test "the help's pictures show what their captions say" with test_tabs {
  tab = open_tab("/")
  tab.click("How to play")
  expect [1, 2, 3].map(n => tab.count(css("figure:nth-child({n}) .doomed"))) == [0, 4, 5]
  expect tab.count(css("figure:nth-child(1) .crossed")) == 3
  expect [1, 2, 3, 4].map(n => tab.count(css("figure:nth-child({n}) .marked"))) == [0, 0, 0, 4]
  expect tab.count(css("figure:nth-child(4) .doomed")) == 4
  expect tab.texts(css("figure:nth-child(1) svg > text")) == ["4"]
  tab.click("Got it")
  expect tab.count(role(:dialog)) == 0
}

test "the help tells of passing, and lists its key" with test_tabs {
  tab = open_tab("/")
  tab.click("How to play")
  expect tab.has_text(css(".passing"), "press Pass or the P key")
  tab.click(css("summary"))
  expect tab.is_visible("Pass, in a duel")
}
