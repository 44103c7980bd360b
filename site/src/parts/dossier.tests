import test_tabs { css, open_tab }
import ../testing/page_steps { add_component, edit_added, set_version, settled_sample, shown_lines }
import ../testing/sample_games { gio_ads_card, pho_run, pho_run_updated }
import ../testing/stored_games { open_game }

with test_tabs

test "the changes say what's new, what has gone, and what another component keeps declared" {
  tab = settled_sample()
  if each(false, true) { tab.click("Finish declaration") }
  tab.click("Changes since 1.4")
  expect tab.texts(css(".group h2, .group li")) == [
    "Newly collected",
    "+ Email address for sign-in, not shared Everyone · Cổng Làng ID",
    "+ Player ID for sign-in, not shared Everyone · Cổng Làng ID",
    "+ Precise location for ad targeting, shared with Paper Kite Data (outside Vietnam) Adults in Vietnam · Chợ Nổi Exchange › Nearby offers",
    "Collected differently",
    "+ Advertising ID for advertising, shared with Floating Market (outside Vietnam) Teens and adults everywhere · Chợ Nổi Exchange",
    "− Advertising ID for advertising, shared with Carp Networks (outside Vietnam) Teens and adults everywhere · Cá Chép Video",
    "− Ad activity for advertising, shared with Carp Networks (outside Vietnam) Teens and adults everywhere · Cá Chép Video",
    "Still declared",
    "= Advertising ID No longer collected by Cá Chép Video, but collected by Sen Ads and Chợ Nổi Exchange",
    "= Ad activity No longer collected by Cá Chép Video, but collected by Sen Ads",
    "Answers to change in the store",
    "+ Is email address collected? From No to Yes",
    "+ Is player ID collected? From No to Yes",
    "+ Is precise location collected? From No to Yes",
    "+ Is precise location shared? From No to Yes",
    "Components and options",
    "− Cá Chép Video Turned off for teens and adults everywhere",
    "+ Chợ Nổi Exchange Turned on for teens and adults everywhere",
    "+ Chợ Nổi Exchange › Nearby offers Turned on for adults in Vietnam",
    "+ Cổng Làng ID Turned on for everyone",
  ]
}

test "the next draft has no changes until one is made" {
  tab = settled_sample()
  tab.click("Finish declaration")
  tab.click("Declaration")
  tab.click("Changes since 1.5")
  expect tab.has_text(css(".report"), "Nothing has changed.")

  open_tab("/components").click("Enable Đom Đóm Crashes")
  expect tab.texts(css(".group h2"))[0] == "No longer collected"
  expect tab.texts(css(".group li")) == [
    "− Crash data for analytics, not shared Everyone · Đom Đóm Crashes",
    "= Device ID No longer collected by Đom Đóm Crashes, but collected by Sen Ads and Tre Metrics",
    "− Is crash data collected? From Yes to No",
    "− Đom Đóm Crashes Turned off for everyone",
  ]
}

test "the first release has nothing to be compared with" {
  tab = open_tab("/releases?version=1.3")
  tab.click("Changes")
  expect tab.has_text(css(".report"), "This is the first release")
}

test "the declaration says the same in Vietnamese" {
  tab = open_tab("/releases")
  tab.click("Tiếng Việt")
  expect tab.texts(css(".edition")) == ["Phiên bản 1.4 · Kê khai ngày 3/12/2026"]
  expect tab.has_text(css(".summary"), "thu thập 6 loại dữ liệu người chơi và chia sẻ 3 loại")
  expect tab.texts(css("th")) == ["Dữ liệu", "Mục đích", "Chia sẻ với", "Thu thập từ"]
  rows = shown_lines(tab)
  expect rows.size == 9
  expect rows[2] == "Mã quảng cáo | Cá nhân hóa quảng cáo | Sen Media | Người lớn ở ngoài châu Âu"
}

test "each part of a finished release is downloaded as it's shown" {
  tab = open_tab("/releases")
  tab.click("Download")
  rows = tab.texts(css("tbody td"))
    .chunks(4)
    .map(it => "{it[0]}\n  Why: {it[1]}\n  Shared with: {it[2]}\n  Collected from: {it[3]}")
  tab.click("Changes since 1.3")
  tab.click("Download")
  tab.click("Store answers")
  tab.click("Copy")

  [declaration, changes] = tab.downloads() else panic("two files were downloaded")
  expect declaration.name == "Bánh Mì Dash 1.4 – For players (en).txt"
  expect declaration.text()
    .starts_with("Privacy declaration: Bánh Mì Dash\nVersion 1.4 · Declared on 2026-12-03")
  expect rows.size == 9 and declaration.text().contains("{rows.join("\n\n")}\n\nNot collected")
  expect changes.text().contains("  + Crash data for analytics, not shared\n    Everyone")

  answers = tab.texts(css(".answers li"))
  expect tab.copied() == "Bánh Mì Dash 1.4 – Store answers\n\n{answers.join("\n")}\n"
  expect answers.size == 30 and answers.count(it => it.ends_with("Yes")) == 6 + 3 + 2
  expect answers.has("Is device ID collected? Yes") and answers.has("Is device ID shared? No")

  tab.click("Declaration")
  expect not tab.is_visible("Download") and not tab.is_visible("Store answers")
}

test "a copy is of the version and the language that are picked" {
  tab = open_tab("/releases")
  tab.click("Tiếng Việt")
  tab.click(css(".versions button:last-child"))
  tab.click("Copy")
  copied = tab.copied() else ""
  expect copied.starts_with("Bản kê khai quyền riêng tư: Bánh Mì Dash\nPhiên bản 1.3")
  expect copied.contains("thu thập 4 loại dữ liệu người chơi và chia sẻ 2 loại")
}

test "an update is among a release's changes, with what it has brought" {
  tab = open_game(pho_run_updated(), "/releases")
  for step in ["Changes since 1.0", "Copy"] { tab.click(step) }
  expect tab.texts(css(".group h2, .group li")) == [
    "Newly collected",
    "+ Precise location for ad targeting, shared with Fog Ltd (outside Vietnam) Adults outside Europe · Gió Ads › Retargeting",
    "Answers to change in the store",
    "+ Is precise location collected? From No to Yes",
    "+ Is precise location shared? From No to Yes",
    "Components and options",
    "~ Gió Ads Updated from 4.1 to 4.2",
  ]
  expect (tab.copied() else "").ends_with("  ~ Gió Ads\n    Updated from 4.1 to 4.2\n")
}

test "an update is a change even if nothing else is, and goes by the newer name" {
  (tab, changes) = (open_game(pho_run(), gio_ads_card), open_tab("/declaration"))
  set_version(tab, "4.2")
  edit_added(tab, "Gió Ads", "Name", "Gió Network")
  for feature in ["Gió Network", "Retargeting"] {
    tab.click("Record behavior of {feature}")
    tab.type("How you know", "Their notes")
    tab.click("Save record")
  }

  changes.click("Changes since 1.0")
  updated = "~ Gió Network Updated from 4.1 to 4.2"
  expect changes.texts(css(".report > p, .group h2, .group li"))[1..]
    == ["Components and options", updated]

  tab.click("Retargeting: Adults in the USA")
  add_component(tab, "Khách Pass")
  expect changes.texts(css(".group:last-child li")) == [
    "+ Khách Pass Turned on for everyone",
    updated,
    "− Gió Network › Retargeting Turned off for adults in the USA",
  ]
}
