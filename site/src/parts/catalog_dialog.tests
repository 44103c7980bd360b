import test_tabs { css, open_tab }

with test_tabs

test "a component is found without its accents, and can be added only once" {
  tab = open_tab("/components")
  tab.click("Add components")
  tab.type("Search the catalog", "ban be")
  expect tab.texts(css(".entry small"))
    == ["Can collect name, player ID, friends list and gameplay activity."]
  tab.click("Add Bạn Bè Connect")
  expect not tab.is_visible("Add Bạn Bè Connect")
  tab.click("Done")
  expect tab.texts(css("[data-kind=player_id] .tag")) == ["Cổng Làng ID", "Bạn Bè Connect"]
}

test "the catalog can be searched by the data that's collected" {
  tab = open_tab("/components")
  tab.click("Add components")
  tab.type("Search the catalog", "location ")
  expect tab.texts(css(".entry strong")) == ["Sen Ads", "Chợ Nổi Exchange"]
  expect tab.texts(css(".entry .warning")) == ["Its option “Open bidding” isn't on record."]
  tab.type("Search the catalog", "dom dom")
  expect tab.texts(css(".entry strong")) == ["Đom Đóm Crashes"]
  tab.type("Search the catalog", "zebra")
  expect tab.is_visible("Nothing in the catalog matches that.")
}
