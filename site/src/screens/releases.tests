import test_tabs { css, open_tab }
import ../testing/page_steps { open_backup }
import ../testing/stored_games { open_with_games }

with test_tabs

test "an earlier release has its own answers, and can't be withdrawn" {
  tab = open_tab("/releases?version=1.3")
  tab.click("Store answers")
  expect tab.texts(css(".answers li")).filter(it => not it.ends_with("No")) == [
    "Is approximate location collected? Yes",
    "Is device ID collected? Yes",
    "Is gameplay activity collected? Yes",
    "Is ad activity collected? Yes",
    "Is approximate location shared? Yes",
    "Is ad activity shared? Yes",
    "Is any data collected from children under 13? Yes",
  ]
  expect tab.count(css(".withdrawal")) == 0
}

test "a version that was never declared shows the latest, whose downloads are named for it" {
  tab = open_tab("/releases?version=9.9")
  expect tab.texts(css(".versions [aria-pressed=true] strong")) == ["1.4"]
  tab.click("Tiếng Việt")
  for part in ["For players", "Changes since 1.3", "Store answers"] {
    tab.click(part)
    tab.click("Download")
  }

  expect tab.downloads().map(it => it.name) == [
    "Bánh Mì Dash 1.4 – For players (vi).txt",
    "Bánh Mì Dash 1.4 – Changes since 1.3.txt",
    "Bánh Mì Dash 1.4 – Store answers.txt",
  ]
}

test "a release's changes are its own and not the draft's, and all of them are copied" {
  tab = open_tab("/releases")
  tab.click("Changes since 1.3")
  expect tab.texts(css(".group:last-child li")) == [
    "+ Sen Ads › Personalized ads Turned on for adults outside Europe",
    "+ Cá Chép Video Turned on for teens and adults everywhere",
    "+ Đom Đóm Crashes Turned on for everyone",
  ]

  tab.click("Copy")
  copied = tab.copied() else ""
  lines = copied.replace("\n    ", " ").replace("\n  ", "\n").replace("\n\n", "\n")
  expect lines == tab.texts(css(".report .eyebrow, .group h2, .group li")).join("\n") + "\n"
}

test "a release that denies what the catalog records isn't shown as if nothing were wrong" {
  tab = open_tab("/releases")
  expect tab.count(css("main [role=alert]")) == 0
  for step in ["Games", "Save a backup of this game"] { tab.click(step) }

  // Đom Đóm Crashes is still on in 1.4, but its flows and the answers no longer have crash data.
  edited = tab.downloads()[0]
    .text()
    .replace(`"kind":"crashes"`, `"kind":"device_id"`)
    .replace(`[{"collects":"crashes"},true]`, `[{"collects":"crashes"},false]`)
  open_backup(tab, edited)
  expect tab.texts(css(".section p"))[0].ends_with("Crash data")
  expect tab.texts(css("main [role=alert] li"))
    == ["Đom Đóm Crashes: Crash data for analytics, not shared, for everyone"]

  tab.click(css(".versions button:last-child"))
  expect tab.count(css("main [role=alert]")) == 0
}

// The page wrote these before a studio could add components, so don't make them again. They're a
// backup, and the three downloads of each of its releases.
const catalog_only_backup: Str = embed "../golden/catalog_only.json"
const catalog_only_downloads: Str = embed "../golden/catalog_only.txt"

test "a game from before components could be added opens, and its releases read as before" {
  is_backup = each(true, false)
  tab = if is_backup { open_tab("/") } else { open_with_games([catalog_only_backup], "/") }
  if is_backup { open_backup(tab, catalog_only_backup) }
  expect tab.texts(css(".readiness strong")) == ["Ready to declare."]

  for version in ["1.3", "1.4", "1.5"] {
    tab.visit("/releases?version={version}")
    for part in 1..=3 {
      tab.click(css("[role=tab]:nth-child({part})"))
      tab.click("Download")
    }
  }

  expect tab.downloads().map(it => it.text()).join("") == catalog_only_downloads
}
