import test_tabs { BrowserTab, css, open_tab }
import unicode
import ./helpers {
  add_component, add_game, fill_first_line, fill_the_blanks, open_backup, shown_lines, start_record,
}

with test_tabs

fn share_ad_activity(tab: BrowserTab, component: Str, feature: Str, company: Str) {
  start_record(tab, component, feature)
  fill_first_line(tab, "Ad activity", "Advertising", "Shared in Vietnam")
  tab.type("Company on line 1", company)
  tab.click("Save record")
}

fn rename_company(tab: BrowserTab, slug: Str, feature: Str, company: Str) {
  tab.visit("/components?open={slug}")
  tab.click("Edit record of {feature}")
  tab.type("Company on line 1", company)
  tab.click("Save record")
}

fn ad_activity_rows(tab: BrowserTab) -> List<Text> {
  shown_lines(tab).filter(it => it.starts_with("Ad activity"))
}

fn companies_on_map(tab: BrowserTab) -> List<Text> {
  tab.visit("/")
  tab.texts(css(".column:last-child span"))
}

test "a company that's retyped in another encoding or spacing is the same company" {
  set_time_limit(120s)
  tab = open_tab("/components")
  add_game(tab, "Kites")
  share_ad_activity(tab, "Our own code", "The game itself", "Công ty Gió")
  for age in ["Children", "Teens"] { tab.click("The game itself: {age}") }
  fill_the_blanks(tab)
  tab.click("Finish declaration")

  rename_company(tab, "own_code", "The game itself", unicode.nfd("Công ty Gió"))
  for step in ["Declaration", "Changes since 1.0"] { tab.click(step) }
  expect tab.texts(css(".report li")) == [] and tab.has_text(css(".report"), "Nothing has changed")

  tab.click("Components")
  share_ad_activity(tab, "Sao La Playables", "Playable ads", "Công  ty Gió")
  for age in ["Children", "Adults"] { tab.click("Playable ads: {age}") }
  tab.click("Declaration")
  expect shown_lines(tab)
    == ["Ad activity | Advertising | Công ty Gió | Teens and adults everywhere"]
  expect companies_on_map(tab) == ["Công ty Gió"]
  tab.click(css(".node", text: "Công ty Gió"))
  expect tab.texts(css("tbody td:first-child")) == ["Sao La Playables", "Our own code"]

  rename_company(tab, "sao_la", "Playable ads", "Công ty Giò")
  tab.click("Declaration")
  expect shown_lines(tab).map(unicode.nfc) == [
    "Ad activity | Advertising | Công ty Giò | Teens everywhere",
    "Ad activity | Advertising | Công ty Gió | Adults everywhere",
  ]
  expect companies_on_map(tab).sorted() == ["Công ty Giò", "Công ty Gió"]
}

test "a catalog company that's typed with a doubled space has no second row" {
  set_time_limit(120s)
  tab = open_tab("/components")
  add_game(tab, "Kites")
  add_component(tab, "Sen Ads")
  share_ad_activity(tab, "Our own code", "The game itself", "Sen  Media")
  tab.click("Declaration")
  expect ad_activity_rows(tab) == ["Ad activity | Advertising | Sen Media | Everyone"]
}

// An earlier edition of the page wrote this file, so don't make it again. Its release 1.0 shares ad
// activity with Sen Ads' "Sen Media", and with its own code's "Sen  Media".
const two_sen_medias: Str = embed "golden/two_sen_medias.json"

test "a release that was finished with one company in two rows opens, and has one" {
  tab = open_tab("/releases")
  open_backup(tab, two_sen_medias)
  tab.reload()
  expect tab.texts(css(".versions strong")) == ["1.0"] and tab.count(css("main [role=alert]")) == 0
  expect ad_activity_rows(tab) == ["Ad activity | Advertising | Sen Media | Everyone"]
  tab.click("Download")
  expect tab.downloads()[0].text().lines().count(it => it == "Ad activity") == 1
}

test "one record with a company in two spellings has one entry on the map and in the changes" {
  set_time_limit(120s)
  tab = open_tab("/components")
  add_game(tab, "Kites")
  fill_the_blanks(tab)
  for step in ["Finish declaration", "Components"] { tab.click(step) }
  share_ad_activity(tab, "Our own code", "The game itself", "Fog Ltd")
  for step in ["Edit record of The game itself", "Add a line"] { tab.click(step) }
  tab.type("Data on line 2", "Ad activity")
  tab.type("Purpose on line 2", "Advertising")
  tab.type("Sharing on line 2", "Shared in Vietnam")
  tab.type("Company on line 2", "Fog\u{a0}Ltd")
  for step in ["Save record", "Declaration", "Changes since 1.0"] { tab.click(step) }
  expect tab.texts(css(".report li")).filter(it => it.contains("Fog"))
    == ["+ Ad activity for advertising, shared with Fog Ltd Everyone · Our own code"]

  expect companies_on_map(tab) == ["Fog Ltd"]
  tab.click(css(".node", text: "Fog Ltd"))
  expect tab.count(css("tbody tr")) == 1
}
