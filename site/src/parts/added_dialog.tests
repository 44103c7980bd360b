import json
import test_tabs { css, open_tab }
import ../rules/game { Game }
import ../testing/page_steps {
  add_component, add_game, add_unlisted, backup_of, fill_line, fill_the_blanks, set_version,
  shown_lines, start_record,
}
import ../testing/sample_games { gio_ads_card, pho_run }
import ../testing/stored_games { open_game }

with test_tabs

test "an added component is unknown until it's recorded, and is declared for its own players" {
  tab = open_tab("/")
  add_game(tab, "Phở Run")
  start_record(tab, "Our own code", "The game itself")
  fill_line(tab, "Gameplay activity", "Game features", "Not shared")
  tab.click("Save record")

  add_unlisted(tab, "Gió Ads", "4.1", "Advertising", ["Retargeting"])
  expect tab.texts(css(".reach")) == ["Studio · Everyone", "Advertising · Version 4.1 · Everyone"]
  for _ in 0..2 {
    tab.click("Enable Gió Ads")
    expect tab.texts(css(".gap")) == ["Not known yet: Gió Ads"]
  }

  for step in ["Gió Ads: Children", "Record behavior of Gió Ads"] { tab.click(step) }
  tab.type("How you know", "Their guide")
  fill_line(tab, "Ad activity", "Advertising", "Shared abroad", company: "Fog Ltd")
  tab.click("Save record")
  expect tab.count(css(".gap")) == 0

  for step in ["Retargeting: Adults", "Retargeting: Adults in Europe"] { tab.click(step) }
  expect tab.texts(css(".gap")) == ["Not known yet: Gió Ads › Retargeting"]
  tab.click("Record behavior of Retargeting")
  tab.type("How you know", "Their guide")
  fill_line(tab, "Advertising ID", "Ad targeting", "Shared abroad", company: "Fog Ltd")
  tab.click("Save record")

  fill_the_blanks(tab)
  tab.click("Finish declaration")
  expect shown_lines(tab) == [
    "Advertising ID | Ad targeting | Fog Ltd (outside Vietnam) | Adults outside Europe",
    "Gameplay activity | Game features | Not shared | Everyone",
    "Ad activity | Advertising | Fog Ltd (outside Vietnam) | Teens and adults everywhere",
  ]
  expect not tab.has_text(css(".paper"), "Gió")

  tab.click("Store answers")
  expect tab.texts(css(".answers li")).filter(it => not it.ends_with("No")) == [
    "Is advertising ID collected? Yes",
    "Is gameplay activity collected? Yes",
    "Is ad activity collected? Yes",
    "Is advertising ID shared? Yes",
    "Is ad activity shared? Yes",
    "Is any data collected from children under 13? Yes",
    "Is data from players in Vietnam shared with a company abroad? Yes",
  ]

  tab.click("Overview")
  expect tab.texts(css(".node[data-category]")) == ["Our own code", "Gió Ads"]
  expect tab.texts(css(".column:last-child span")) == ["Not shared", "Fog Ltd"]

  // The other tests start from here.
  expect json.try_decode<Game>(backup_of(tab)) == pho_run()
}

test "a false No is traced to an added option, and stays refused while another collects it" {
  tab = open_game(pho_run(), "/questionnaire")
  tab.click("Is advertising ID collected? No")
  expect tab.texts(css("[role=alert] .cause :is(a, small)"))
    == ["Gió Ads › Retargeting", "Adults outside Europe"]

  tab.click("Gió Ads › Retargeting")
  expect tab.address() == gio_ads_card
  add_component(tab, "Cá Chép Video")
  expect tab.texts(css("[data-kind=ad_id] .tag")) == ["Cá Chép Video", "Gió Ads"]
  for step in ["Enable Gió Ads", "Next: the questionnaire", "Is advertising ID collected? No"] {
    tab.click(step)
  }

  expect tab.texts(css("[role=alert] .cause a")) == ["Cá Chép Video"]
  for step in ["Declaration", "Changes since 1.0"] { tab.click(step) }
  expect tab.texts(css("[data-mark=kept]")) == [
    "= Advertising ID No longer collected by Gió Ads, but collected by Cá Chép Video",
    "= Ad activity No longer collected by Gió Ads, but collected by Cá Chép Video",
  ]
}

fn is_taken(name: Str) -> Text {
  "There's already a component named “{name}” under “Add components”."
}

test "a component is refused with the reason, and its form keeps what was typed" {
  tab = open_game(pho_run(), "/components")
  if each(false, true) { tab.click("Remove Gió Ads") }
  before = tab.stored(:local, "studio")
  (name, version, option, reason) = each(
    ("sen  ads", "1", "Videos", is_taken("Sen Ads")),
    ("Our own code", "1", "Videos", is_taken("Our own code")),
    ("GIO ADS", "1", "Videos", is_taken("Gió Ads")),
    (" ", "1", "Videos", "Give it a name."),
    ("Mây Push", " ", "Videos", "Give it a version."),
    ("Mây Push", "1", "", "Option 2 needs a name."),
    ("Mây Push", "1", "offers", "Options 1 and 2 have the same name."),
  )

  add_unlisted(tab, name, version, "Other", ["Offers", option])
  expect tab.texts(css("form [role=alert]")) == [reason]
  fields = ["Name", "Version", "Category", "Name of option 1", "Name of option 2"]
  expect fields.map(it => tab.value(it)) == [name, version, "other", "Offers", option]
  expect tab.stored(:local, "studio") == before
}

test "a removed component waits under Add components, in its own game alone" {
  tab = open_game(pho_run(), gio_ads_card)
  before = tab.texts(css(".component"))
  for step in ["Remove Gió Ads", "Add components"] { tab.click(step) }
  expect tab.texts(css(".entry strong"))[11..] == ["Our own code", "Gió Ads"]
  tab.type("Search the catalog", each("gio", "ad activity"))
  for step in ["Add Gió Ads", "Done"] { tab.click(step) }
  expect tab.texts(css(".component")) == before and tab.count(css(".gap")) == 0

  add_game(tab, "Kites")
  tab.click("Add components")
  expect tab.count(css(".entry")) == 12
}

test "two tabs can each add a component, but not the same one" {
  tab = open_game(pho_run(), "/components")
  for step in ["Add components", "Add one that isn't listed"] { tab.click(step) }
  tab.type("Name", "Mây Push")
  tab.type("Version", "2")
  add_unlisted(open_tab("/components"), "Mây Push", "1", "Other", [])
  tab.click("Save component")
  expect tab.texts(css("form [role=alert]")) == [is_taken("Mây Push")]

  tab.type("Name", "Ao Push")
  tab.click("Save component")
  expect tab.texts(css(".component strong")) == ["Our own code", "Gió Ads", "Mây Push", "Ao Push"]
}

test "a new version makes each feature unknown, and leaves the grids and the answers" {
  tab = open_game(pho_run(), gio_ads_card)
  set_version(tab, "4.2")
  expect tab.texts(css("#component-added-1 .reach"))
    == ["Advertising · Version 4.2 · Teens and adults everywhere"]
  expect tab.count(css(".practices li")) == 0 and tab.is_checked("Retargeting: Adults in Vietnam")

  tab.click("Overview")
  needed = "Nobody has recorded what version 4.2 collects, so no answer can be checked against it."
  expect tab.texts(css(".blocker :is(h3, p)"))
    == ["Gió Ads", needed, "Gió Ads › Retargeting", needed]
  expect tab.texts(css(".readiness span")) == ["1 unknown component to settle."]

  tab.click("Declaration")
  expect tab.has_text(css(".summary"), "This list is incomplete")
    and tab.is_disabled("Finish declaration")
  expect shown_lines(tab) == ["Gameplay activity | Game features | Not shared | Everyone"]
}

test "a rename keeps the records and settings, and is no change since the release" {
  tab = open_game(pho_run(), gio_ads_card)
  tab.click("Update or edit Gió Ads")
  tab.type("Name", each("Gió Network", "GIÓ ADS"))
  name = tab.value("Name")
  tab.type("Category", "Other")
  tab.type("Name of option 1", "Win-back")
  tab.click("Save component")
  expect tab.texts(css(".feature h3")) == [name, "Win-back Option"]
  expect tab.has_text(css("#component-added-1 .reach"), "Other · Version 4.1")

  for step in ["Declaration", "Changes since 1.0"] { tab.click(step) }
  expect tab.has_text(css(".report"), "Nothing has changed.")
  expect not tab.is_disabled("Finish declaration")
}

test "an edit is refused as an addition is" {
  tab = open_game(pho_run(), gio_ads_card)
  before = tab.stored(:local, "studio")
  (field, text, reason) = each(
    ("Name", "tre metrics", is_taken("Tre Metrics")),
    ("Name", "", "Give it a name."),
    ("Version", " ", "Give it a version."),
    ("Name of option 1", " ", "Option 1 needs a name."),
    ("Name of option 2", "RETARGETING", "Options 1 and 2 have the same name."),
  )

  for step in ["Update or edit Gió Ads", "Add an option"] { tab.click(step) }
  tab.type("Name of option 2", "Offers")
  tab.type(field, text)
  tab.click("Save component")
  expect tab.texts(css("form [role=alert]")) == [reason] and tab.value(field) == text
  expect tab.stored(:local, "studio") == before
}

test "saving an edit keeps the version and the option that another tab has saved meanwhile" {
  (tab, other) = (open_game(pho_run(), gio_ads_card), open_tab(gio_ads_card))
  for each_tab in [tab, other] {
    for step in ["Update or edit Gió Ads", "Add an option"] { each_tab.click(step) }
  }

  tab.type("Name", "Gió Network")
  tab.type("Name of option 2", "Offers")
  other.type("Version", "4.2")
  other.type("Name of option 2", "Videos")
  other.click("Save component")
  tab.click("Save component")
  expect other.texts(css(".feature h3"))
    == ["Gió Network", "Retargeting Option", "Videos Option", "Offers Option"]
  expect other.is_visible("Only the records for version 4.2 count.")
}
