// What the screens say of a released disclosure once its feature has become unknown.
import test_tabs { BrowserTab, css, open_tab }
import ./testing/page_steps { add_component, set_version, shown_lines }
import ./testing/sample_games { gio_ads_card, pho_run }
import ./testing/stored_games { open_game }

with test_tabs

const with_fog = "shared with Fog Ltd (outside Vietnam)"
const with_carp = "shared with Carp Networks (outside Vietnam)"
const ad_activity = "Ad activity for advertising, {with_fog} Teens and adults everywhere · Gió Ads"

const ad_id =
  "Advertising ID for ad targeting, {with_fog} Adults outside Europe · Gió Ads › Retargeting"

const both_in_doubt: List<Text> = ["Not known yet", "? {ad_activity}", "? {ad_id}"]
const updated: List<Text> = ["Components and options", "~ Gió Ads Updated from 4.1 to 4.2"]
const retargeting_off = "− Gió Ads › Retargeting Turned off for adults outside Europe"

const both_off: List<Text> = [
  "− Gió Ads Turned off for teens and adults everywhere",
  retargeting_off,
]

const ad_id_stopped: List<Text> = [
  "No longer collected",
  "− {ad_id}",
  "Answers to change in the store",
  "− Is advertising ID collected? From Yes to No",
  "− Is advertising ID shared? From Yes to No",
]

const abroad = "Is data from players in Vietnam shared with a company abroad?"

const ad_id_waits: List<Text> = [
  "Is advertising ID collected? Your “Yes” is waiting for the record of Gió Ads › Retargeting.",
  "Is advertising ID shared? Your “Yes” is waiting for the record of Gió Ads › Retargeting.",
]

const ad_activity_waits: List<Text> = [
  "Is ad activity collected? Your “Yes” is waiting for the record of Gió Ads.",
  "Is ad activity shared? Your “Yes” is waiting for the record of Gió Ads.",
]

const five_wait: List<Text> = ad_id_waits
  + ad_activity_waits
  + ["{abroad} Your “Yes” is waiting for the records of Gió Ads and Gió Ads › Retargeting."]

const ad_id_unsupported: List<Text> = [
  "Is advertising ID collected? No component supports your “Yes”.",
  "Is advertising ID shared? No component supports your “Yes”.",
]

fn open_at_4_2() -> BrowserTab {
  tab = open_game(pho_run(), gio_ads_card)
  set_version(tab, "4.2")
  tab
}

// `steps` are pressed once the form has the old line and a source.
fn record(tab: BrowserTab, feature: Str, steps: [Text] = []) {
  tab.visit(gio_ads_card)
  tab.click("Record behavior of {feature}")
  tab.type("How you know", "Their notes")
  for step in steps { tab.click(step) }
  tab.click("Save record")
}

fn changes(tab: BrowserTab, screen: Str = "Declaration") -> List<Text> {
  tab.click(screen)
  tab.click(css("[role=tab]:nth-child(2)"))
  tab.texts(css(".group h2, .group li"))
}

fn objections(tab: BrowserTab) -> List<Text> {
  tab.visit("/questionnaire")
  tab.texts(css(".objection > strong"))
}

fn to_settle(tab: BrowserTab) -> List<Text> {
  tab.visit("/")
  tab.texts(css(".readiness span, .blocker h3"))
}

test "after an update, the Yeses that it made true wait, and no No is advised" {
  tab = open_at_4_2()
  expect to_settle(tab) == ["1 unknown component to settle.", "Gió Ads", "Gió Ads › Retargeting"]
  expect objections(tab) == five_wait
  expect not tab.screen().contains("Answer No") and not tab.screen().contains("any more")
  expect tab.texts(css(".tally span")) == ["25 of 30 answers agree with the components"]
  expect tab.texts(css("nav a:has(.count)")) == ["Components 2 to settle"]

  set_version(tab, "4.1")
  expect objections(tab) == [] and to_settle(tab) == ["Every answer agrees with the components."]
}

test "after an update, nothing is said to have stopped, and going back changes nothing" {
  tab = open_at_4_2()
  expect changes(tab) == both_in_doubt + updated
  tab.click("For players")
  expect shown_lines(tab) == ["Gameplay activity | Game features | Not shared | Everyone"]
  expect tab.has_text(css(".summary"), "This list is incomplete")
  expect tab.is_disabled("Finish declaration")

  set_version(tab, "4.1")
  expect changes(tab) == [] and tab.has_text(css(".report"), "Nothing has changed.")
  expect not tab.is_disabled("Finish declaration")
}

test "each record settles its own disclosure, and a later update leaves the release alone" {
  tab = open_at_4_2()
  record(tab, "Gió Ads")
  expect changes(tab) == ["Not known yet", "? {ad_id}"] + updated
  expect objections(tab) == ad_id_waits

  record(tab, "Retargeting", steps: ["Remove line 1", "It collects nothing"])
  expect changes(tab) == ad_id_stopped + updated
  expect objections(tab) == ad_id_unsupported

  tab.click("Overview")
  for verb in ["collected", "shared"] { tab.click("Answer No: Is advertising ID {verb}?") }
  for step in ["Review and finish", "Finish declaration"] { tab.click(step) }
  expect changes(tab, screen: "Releases") == ad_id_stopped + updated
  set_version(tab, "4.3")
  expect changes(tab, screen: "Releases") == ad_id_stopped + updated
}

test "an old record supports no Yes and refuses no No" {
  tab = open_at_4_2()
  tab.visit("/questionnaire")
  tab.click("Is crash data collected? Yes")
  expect tab.is_visible("Is crash data collected? No component supports your “Yes”.")
  tab.click("Is advertising ID collected? No")
  expect tab.attribute("Is advertising ID collected? No", "aria-pressed") == "true"
  expect to_settle(tab)[0] == "1 unsupported answer and 1 unknown component to settle."
  expect changes(tab) == both_in_doubt + updated

  record(tab, "Retargeting")
  tab.visit("/questionnaire")
  expect tab.is_visible("Is advertising ID collected? Your “No” is now contradicted by:")
}

test "turning an unknown component off settles nothing, and removing it does" {
  tab = open_at_4_2()
  tab.click("Enable Gió Ads")
  expect changes(tab) == both_in_doubt + updated + both_off
  expect objections(tab) == five_wait

  tab.visit("/components")
  tab.click("Remove Gió Ads")
  expect to_settle(tab)[0] == "5 unsupported answers to settle."
  expect changes(tab)
    == [
      "No longer collected",
      "− {ad_id}",
      "− {ad_activity}",
      "Answers to change in the store",
      "− Is advertising ID collected? From Yes to No",
      "− Is ad activity collected? From Yes to No",
      "− Is advertising ID shared? From Yes to No",
      "− Is ad activity shared? From Yes to No",
      "− Is data from players in Vietnam shared with a company abroad? From Yes to No",
      "Components and options",
    ] + both_off
}

test "a deleted option has stopped, though its component is unknown" {
  tab = open_at_4_2()
  for step in ["Delete Gió Ads › Retargeting", "Delete it"] { tab.click(step) }
  expect changes(tab)
    == ["Not known yet", "? {ad_activity}"] + ad_id_stopped + updated + [retargeting_off]
  expect objections(tab)
    == ad_id_unsupported
      + ad_activity_waits
      + ["{abroad} Your “Yes” is waiting for the record of Gió Ads."]
}

test "another component's loss doesn't end a kind of data that's in doubt" {
  tab = open_game(pho_run(), "/components")
  add_component(tab, "Cá Chép Video")
  for step in ["Declaration", "Finish declaration"] { tab.click(step) }
  set_version(tab, "4.2")
  expect changes(tab) == both_in_doubt + updated
  expect objections(tab) == []

  tab.visit("/components")
  tab.click("Remove Cá Chép Video")
  expect objections(tab) == five_wait
  expect changes(tab)
    == both_in_doubt + [
      "Collected differently",
      "− Advertising ID for advertising, {with_carp} Everyone · Cá Chép Video",
      "− Ad activity for advertising, {with_carp} Everyone · Cá Chép Video",
      "Components and options",
      "− Cá Chép Video Turned off for everyone",
      "~ Gió Ads Updated from 4.1 to 4.2",
    ]
}

test "a forgotten record puts its disclosures in doubt too" {
  tab = open_game(pho_run(), "/components?open=own_code")
  for step in ["Edit record of The game itself", "Forget this record", "Forget it"] {
    tab.click(step)
  }

  expect changes(tab) == [
    "Not known yet",
    "? Gameplay activity for game features, not shared Everyone · Our own code",
  ]

  waits = "Your “Yes” is waiting for the record of Our own code."
  expect objections(tab) == [
    "Is gameplay activity collected? {waits}",
    "Is any data collected from children under 13? {waits}",
  ]
  expect tab.texts(css(".tally span")) == ["28 of 30 answers agree with the components"]
}

test "an unknown component that's in no release puts nothing in doubt" {
  tab = open_tab("/")
  expect to_settle(tab)[0] == "5 contradicted answers and 1 unknown component to settle."
  expect changes(tab).filter(it => not it.contains(" · ")) == [
    "Newly collected",
    "Collected differently",
    "Still declared",
    "= Advertising ID No longer collected by Cá Chép Video, but collected by Sen Ads and Chợ Nổi Exchange",
    "= Ad activity No longer collected by Cá Chép Video, but collected by Sen Ads",
    "Answers to change in the store",
    "+ Is email address collected? From No to Yes",
    "+ Is player ID collected? From No to Yes",
    "+ Is precise location collected? From No to Yes",
    "+ Is precise location shared? From No to Yes",
    "+ Is data from anyone under 18 used to target ads? From No to Yes",
    "Components and options",
    "− Cá Chép Video Turned off for teens and adults everywhere",
    "+ Chợ Nổi Exchange Turned on for teens and adults everywhere",
    "+ Chợ Nổi Exchange › Nearby offers Turned on for teens and adults in Vietnam",
    "+ Sương Mù Replay Turned on for everyone",
    "+ Cổng Làng ID Turned on for everyone",
  ]
}
