import test_tabs { css, open_tab }

with test_tabs

test "the blockers are counted down as they're settled" {
  tab = open_tab("/")
  summary = css(".readiness span")
  expect tab.texts(summary) == ["5 contradicted answers and 1 unknown component to settle."]
  expect tab.texts(css(".blocker h3")) == [
    "Sương Mù Replay",
    "Is email address collected?",
    "Is player ID collected?",
    "Is precise location collected?",
    "Is precise location shared?",
    "Is data from anyone under 18 used to target ads?",
  ]

  tab.click("Answer Yes: Is email address collected?")
  tab.click("Record it or take it out")
  tab.click("Remove Sương Mù Replay")
  tab.click("Enable Cổng Làng ID")
  tab.visit("/")
  expect tab.texts(summary) == ["3 contradicted answers and 1 unsupported answer to settle."]
  expect tab.has_text(css(".no-source"), "It was true with Cổng Làng ID")

  tab.click("Answer No: Is email address collected?")
  tab.click(css(".blocker:last-child .cause button"))
  expect tab.texts(css(".cause small")) == ["Adults in Vietnam", "Adults in Vietnam"]
  tab.click(css(".blocker:last-child .cause button"))
  expect tab.texts(summary) == ["Every answer agrees with the components."]
}

test "a double click doesn't also answer the question that moves up" {
  tab = open_tab("/")
  tab.double_click("Answer Yes: Is email address collected?")
  expect tab.count(css(".blocker")) == 5
}
