import test_tabs { BrowserTab, css, open_tab }
import ../testing/page_steps { add_component, add_unlisted, edit_added, set_version }
import ../testing/sample_games { gio_ads_card, pho_run, pho_run_updated }
import ../testing/stored_games { open_game }

with test_tabs

test "a deleted option is gone with its records, and one that's added under its name is new" {
  (tab, overview) = (open_game(pho_run(), gio_ads_card), open_tab("/"))
  edit_added(tab, "Gió Ads", "Name", "Gió Network")
  for step in ["Delete Gió Network › Retargeting", "Cancel"] { tab.click(step) }
  expect tab.count(css("[data-kind=ad_id]")) == 1

  for step in ["Delete Gió Network › Retargeting", "Delete it"] { tab.click(step) }
  expect tab.count(css("[data-kind=ad_id]")) == 0
  expect overview.texts(css(".readiness span, .blocker h3")) == [
    "2 unsupported answers to settle.",
    "Is advertising ID collected?",
    "Is advertising ID shared?",
  ]

  for step in ["Update or edit Gió Network", "Add an option"] { tab.click(step) }
  tab.type("Name of option 1", "Retargeting")
  tab.click("Save component")
  expect tab.count(css(".feature:last-child :is(input:checked, .practices li)")) == 0
  tab.click("Record behavior of Retargeting")
  expect tab.count(css(".precedent")) == 0 and tab.value("Data on line 1") == ""

  for step in ["Cancel", "Retargeting: Teens in Europe", "Declaration", "Changes since 1.0"] {
    tab.click(step)
  }

  expect tab.texts(css(".group:last-child li")) == [
    "+ Gió Network › Retargeting Turned on for teens in Europe",
    "− Gió Network › Retargeting Turned off for adults outside Europe",
  ]
}

fn read_releases(tab: BrowserTab) -> List<Text> {
  var read = List<Text>()
  for version in ["1.0", "1.1"] {
    tab.visit("/releases?version={version}")
    for part in 1..=3 {
      tab.click(css("[role=tab]:nth-child({part})"))
      read.append(tab.texts(css("[role=tabpanel], main [role=alert]")))
    }
  }

  read
}

fn delete_gio_ads(tab: BrowserTab) {
  for step in ["Remove Gió Ads", "Add components", "Delete Gió Ads", "Delete it", "Done"] {
    tab.click(step)
  }
}

test "no edit, update or deletion changes a finished release or its changes" {
  set_time_limit(120s)  // Each run reads every part of two releases twice, which takes seconds.
  tab = open_game(pho_run_updated(), "/")
  before = read_releases(tab)
  expect before.size == 6 and before[4].contains("Gió Ads › Retargeting")

  tab.visit(gio_ads_card)
  if each(false, true) {
    delete_gio_ads(tab)
  } else {
    set_version(tab, "4.1")
    edit_added(tab, "Gió Ads", "Name of option 1", "Win-back")
    edit_added(tab, "Gió Ads", "Name", "Gió Network")
  }

  tab.reload()
  expect read_releases(tab) == before
}

test "a deleted component is named as the last release had it, and its namesake is new" {
  tab = open_game(pho_run(), "/components")
  delete_gio_ads(tab)
  tab.click("Undo")
  expect tab.texts(css(".component strong")) == ["Our own code"]
  tab.click("Overview")
  expect tab.texts(css(".no-source"))[0]
    .starts_with("It was true with Gió Ads, but isn't any more.")

  tab.visit("/components")
  add_unlisted(tab, "Gió Ads", "4.2", "Advertising", ["Retargeting"])
  expect tab.texts(css(".gap")) == ["Not known yet: Gió Ads"]
  tab.click("Record behavior of Gió Ads")
  expect tab.count(css(".precedent")) == 0
  for step in ["Cancel", "Declaration", "Changes since 1.0"] { tab.click(step) }
  expect tab.texts(css(".group:last-child li")) == [
    "− Gió Ads Turned off for teens and adults everywhere",
    "− Gió Ads › Retargeting Turned off for adults outside Europe",
    "+ Gió Ads Turned on for everyone",
  ]
}

test "a component that another tab has put back in the build isn't deleted" {
  tab = open_game(pho_run(), "/components")
  tab.click("Add components")
  expect not tab.is_visible("Delete Gió Ads")
  for step in ["Done", "Remove Gió Ads", "Add components", "Delete Gió Ads"] { tab.click(step) }
  add_component(open_tab("/components"), "Gió Ads")
  for step in ["Delete it", "Done"] { tab.click(step) }
  expect tab.is_visible("Gió Ads is back in the build, so it wasn't deleted.")
  expect tab.texts(css(".component strong, .gap")) == ["Our own code", "Gió Ads"]
}

test "every screen and form lets go of what another tab deletes" {
  set_time_limit(120s)  // It has five tabs open in Chromium, which takes seconds.
  tab = open_game(pho_run(), gio_ads_card)
  others = [gio_ads_card, gio_ads_card, "/", "/questionnaire"].map(it => open_tab(it))
  others[0].click("Edit record of Retargeting")
  others[1].click("Update or edit Gió Ads")
  others[1].type("Name of option 1", "Win-back")
  others[2].click(css(".node", text: "Gió Ads"))
  for step in ["Is advertising ID collected? No", "Turn off for these players"] {
    others[3].click(step)
  }

  for step in ["Delete Gió Ads › Retargeting", "Delete it"] { tab.click(step) }
  others[1].click("Save component")
  others[3].click("Undo")
  expect others[0].texts(css(".feature h3, form")) == ["Gió Ads"]

  others[1].click("Update or edit Gió Ads")
  delete_gio_ads(tab)
  expect others[1].texts(css(".component strong, form")) == ["Our own code"]
  expect others[2].texts(css(".node[data-category], tbody")) == ["Our own code"]
}
