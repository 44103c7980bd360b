import test_tabs { css, open_tab }
import ../testing/page_steps { add_component, settled_sample, shown_lines }

with test_tabs

test "an unknown component blocks finishing, even while it's off and every answer agrees" {
  tab = settled_sample()
  expect not tab.is_disabled("Finish declaration")
  expect tab.is_visible("Not collected")

  tab.visit("/components")
  add_component(tab, "Sao La Playables")
  if each(true, false) { tab.click("Enable Sao La Playables") }
  tab.visit("/declaration")
  expect tab.texts(css(".readiness span")) == ["1 unknown component to settle."]
  expect tab.is_disabled("Finish declaration")
  expect not tab.is_visible("Not collected")
  tab.press_in("Version", "enter")
  expect tab.address() == "/declaration"
}

test "an unknown option makes the draft incomplete, until it's off again" {
  tab = settled_sample()
  options = open_tab("/components?open=cho_noi")
  options.click("Open bidding: Adults in the USA")
  expect tab.is_disabled("Finish declaration") and not tab.is_visible("Not collected")
  expect tab.texts(css(".summary"))
    == ["This list is incomplete, because a component's behavior is unknown."]
  tab.click("Changes since 1.4")
  warning = "A component's behavior is unknown, so this list may still change."
  expect tab.is_visible(warning)

  options.click("Open bidding: Adults in the USA")
  expect not tab.is_disabled("Finish declaration") and not tab.is_visible(warning)
}

test "even a draft that's ready is marked as one, and can't be exported until it's finished" {
  tab = settled_sample()
  exports = ["Copy", "Print", "Download", "Store answers"]
  expect tab.texts(css(".edition")) == ["Version 1.5 · Draft, not for publication"]
  expect tab.count(css(".seal.declared")) == 0
  expect not exports.any(it => tab.is_visible(it))
  tab.click("Tiếng Việt")
  expect tab.texts(css(".edition")) == ["Phiên bản 1.5 · Bản nháp, không dùng để công bố"]

  tab.click("Finish declaration")
  expect tab.count(css(".seal.declared")) == 1
  expect exports.all(it => tab.is_visible(it))
}

test "a version has to be given, and new" {
  tab = settled_sample()
  tab.type("Version", " ")
  expect tab.is_visible("Give this release a version.") and tab.is_disabled("Finish declaration")
  tab.type("Version", "1.3 ")
  expect tab.is_visible("That version has already been declared.")
    and tab.is_disabled("Finish declaration")
}

test "finishing produces the declaration once, and later changes leave it alone" {
  set_time_limit(120s)  // The double click makes it run in Chromium, which takes seconds.
  tab = settled_sample()
  tab.double_click("Finish declaration")
  expect tab.texts(css(".versions strong")) == ["1.5", "1.4", "1.3"]

  tab.visit("/components")
  tab.click("Enable Chợ Nổi Exchange")
  tab.visit("/releases")
  expect tab.texts(css(".summary"))
    == ["This game collects 9 kinds of player data, and shares 4 with other companies."]
  expect tab.texts(css(".section p"))[0] == "Name · Phone number · Friends list · Purchase history"
  expect shown_lines(tab) == [
    "Email address | Sign-in | Not shared | Everyone",
    "Player ID | Sign-in | Not shared | Everyone",
    "Approximate location | Advertising | Sen Media | Teens and adults everywhere",
    "Precise location | Ad targeting | Paper Kite Data (outside Vietnam) | Adults in Vietnam",
    "Advertising ID | Advertising | Floating Market (outside Vietnam) | Teens and adults everywhere",
    "Advertising ID | Ad targeting | Sen Media | Adults outside Europe",
    "Device ID | Analytics | Not shared | Everyone",
    "Device ID | Fraud prevention | Not shared | Teens and adults everywhere",
    "Gameplay activity | Analytics | Not shared | Everyone",
    "Ad activity | Advertising | Sen Media | Teens and adults everywhere",
    "Crash data | Analytics | Not shared | Everyone",
  ]
}

test "two tabs that withdraw the same release withdraw only that one" {
  (first, second) = (open_tab("/releases"), open_tab("/releases"))
  first.click("Withdraw 1.4")
  second.click("Withdraw 1.4")
  first.click("Withdraw it")
  second.click("Withdraw it")
  expect second.texts(css(".versions strong")) == ["1.3"]
  second.visit("/declaration")
  expect second.value("Version") == "1.4"
}

test "a withdrawal that was left waiting doesn't take the release that has corrected it" {
  tab = settled_sample()
  tab.click("Finish declaration")
  waiting = open_tab("/releases")
  waiting.click("Withdraw 1.5")
  for step in ["Withdraw 1.5", "Withdraw it", "Components", "Enable Cá Chép Video", "Declaration"] {
    tab.click(step)
  }

  tab.click("Finish declaration")
  waiting.click("Withdraw it")
  expect tab.texts(css(".versions strong")) == ["1.5", "1.4", "1.3"]
}
