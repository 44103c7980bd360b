import test_tabs { css, open_tab }

with test_tabs

test "a half-filled record is refused, and a whole one makes the component known" {
  tab = open_tab("/components?open=suong_mu")
  problem = css("form [role=alert]")
  tab.click("Record behavior of Session replays")
  tab.click("Save record")
  expect tab.texts(problem) == ["Say how you know this."]
  tab.type("How you know", "Their email")
  tab.type("Data on line 1", "Friends list")
  tab.type("Purpose on line 1", "Analytics")
  tab.click("Save record")
  expect tab.texts(problem) == ["Line 1 needs its data, its purpose and whether it's shared."]
  tab.type("Sharing on line 1", "Shared abroad")
  tab.click("Save record")
  expect tab.texts(problem) == ["Line 1 needs the name of the company that it's shared with."]
  expect tab.count(css(".gap")) == 1

  tab.type("Company on line 1", " Fog Ltd ")
  tab.click("Save record")
  expect tab.texts(css(".practices li"))
    == ["Friends list for analytics, shared with Fog Ltd (outside Vietnam)"]
  expect tab.texts(css("[data-kind=friends] .tag")) == ["Sương Mù Replay"]
  expect tab.count(css(".gap")) == 0

  tab.click("Edit record of Session replays")
  expect tab.value("Company on line 1") == "Fog Ltd"
  tab.click("Forget this record")
  tab.click("Forget it")
  expect tab.texts(css(".gap")) == ["Not known yet: Sương Mù Replay"]
}

test "removing a line keeps the others, and Cancel records nothing" {
  tab = open_tab("/components?open=suong_mu")
  tab.click("Record behavior of Session replays")
  tab.click("Add a line")
  tab.type("Data on line 2", "Crash data")
  tab.click("Remove line 1")
  expect tab.value("Data on line 1") == "crashes"
  tab.click("Cancel")
  expect tab.is_visible("Unknown behavior")
}
