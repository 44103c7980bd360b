import json
import test_tabs { BrowserTab, css, open_tab }
import ../rules/game { Game }
import ../rules/practice { Practice }
import ../rules/setup { Record }
import ../testing/page_steps {
  add_game, add_line, add_unlisted, backup_of, delete_open_game, edit_added, fill_line,
  fill_the_blanks, open_backup, set_version, shown_lines, start_record,
}
import ../testing/sample_games { gio_ads_card, pho_run, pho_run_updated }
import ../testing/stored_games { open_game, open_with_games }

with test_tabs

test "a half-filled record is refused, and a whole one makes the component known" {
  tab = open_tab("/components?open=suong_mu")
  problem = css("form [role=alert]")
  tab.click("Record behavior of Session replays")
  tab.click("Save record")
  expect tab.texts(problem) == ["Say how you know this."]
  tab.type("How you know", "Their email")
  tab.type("Data on line 1", "Friends list")
  tab.type("Purpose on line 1", "Analytics")
  tab.click("Save record")
  expect tab.texts(problem) == ["Line 1 needs its data, its purpose and whether it's shared."]
  tab.type("Sharing on line 1", "Shared abroad")
  tab.click("Save record")
  expect tab.texts(problem) == ["Line 1 needs the name of the company that it's shared with."]
  expect tab.count(css(".gap")) == 1

  tab.type("Company on line 1", " Fog Ltd ")
  tab.click("Save record")
  expect tab.texts(css(".practices li"))
    == ["Friends list for analytics, shared with Fog Ltd (outside Vietnam)"]
  expect tab.texts(css("[data-kind=friends] .tag")) == ["Sương Mù Replay"]
  expect tab.count(css(".gap")) == 0

  tab.click("Edit record of Session replays")
  expect tab.value("Company on line 1") == "Fog Ltd"
  tab.click("Forget this record")
  tab.click("Forget it")
  expect tab.texts(css(".gap")) == ["Not known yet: Sương Mù Replay"]
}

test "removing a line keeps the others, and Cancel records nothing" {
  tab = open_tab("/components?open=suong_mu")
  tab.click("Record behavior of Session replays")
  tab.click("Add a line")
  tab.type("Data on line 2", "Crash data")
  tab.click("Remove line 1")
  expect tab.value("Data on line 1") == "crashes"
  tab.click("Cancel")
  expect tab.is_visible("Unknown behavior")
}

fn sharing_gameplay_with(company: Str, sharing: Str) -> BrowserTab {
  tab = open_tab("/")
  add_game(tab, "Kites")
  start_record(tab, "Our own code", "The game itself")
  fill_line(tab, "Gameplay activity", "Game features", sharing, company: company)
  tab.click("Save record")
  tab
}

test "a company that the catalog has abroad can only be recorded as abroad" {
  tab = sharing_gameplay_with("carp  networks", "Shared in Vietnam")
  expect tab.texts(css("form [role=alert]"))
    == ["Line 1's company is abroad: the catalog has Carp Networks outside Vietnam."]
  fields = ["Data", "Purpose", "Sharing", "Company"].map(it => tab.value("{it} on line 1"))
  expect fields == ["gameplay", "features", "at_home", "carp  networks"]
  expect tab.value("How you know") == "Code review" and tab.count(css(".gap")) == 1

  tab.type("Sharing on line 1", "Shared abroad")
  tab.click("Save record")
  tab.click("Next: the questionnaire")
  tab.click("Is data from players in Vietnam shared with a company abroad? No")
  expect tab.has_text(css(".objection"), "“No” is refused")
}

test "a company that the catalog has in Vietnam can't be recorded as abroad" {
  tab = sharing_gameplay_with("Bo Cau SMS", "Shared abroad")
  expect tab.texts(css("form [role=alert]"))
    == ["Line 1's company isn't abroad: the catalog has Bồ Câu SMS in Vietnam."]
}

test "a company that isn't in the catalog is taken as typed" {
  (sharing, remark) = each(("Shared in Vietnam", ""), ("Shared abroad", " (outside Vietnam)"))
  expect sharing_gameplay_with("Đèn Lồng", sharing).texts(css(".practices li"))
    == ["Gameplay activity for game features, shared with Đèn Lồng{remark}"]
}

test "a company whose name says that it's outside Vietnam is refused, here or abroad" {
  (company, sharing) = each(
    ("Fog Ltd (outside Vietnam)", "Shared in Vietnam"),
    ("Carp Networks (outside Vietnam)", "Shared in Vietnam"),
    ("Fog Ltd (NGOAI VIET NAM)", "Shared in Vietnam"),
    ("Fog Ltd, outside  Vietnam", "Shared in Vietnam"),
    ("Fog Ltd (outside Vietnam)", "Shared abroad"),
  )

  tab = sharing_gameplay_with(company, sharing)
  expect tab.texts(css("form [role=alert]")) == [
    "Leave “outside Vietnam” and “ngoài Việt Nam” out of line 1's company. "
      + "The declaration adds them if it's shared abroad.",
  ]
  expect tab.value("Company on line 1") == company and tab.value("How you know") == "Code review"
  expect tab.count(css(".gap")) == 1
}

test "the first line with a company in the wrong country is refused, whichever its reason" {
  tab = open_tab("/components?open=suong_mu")
  problem = css("form [role=alert]")
  tab.click("Record behavior of Session replays")
  tab.type("How you know", "Their email")
  fill_line(tab, "Ad activity", "Advertising", "Shared abroad", company: "Sen Media")
  add_line(tab, "Ad activity", "Advertising", "Shared in Vietnam", company: "Fog (outside Vietnam)")
  tab.click("Save record")
  expect tab.texts(problem)
    == ["Line 1's company isn't abroad: the catalog has Sen Media in Vietnam."]

  tab.type("Sharing on line 1", "Shared in Vietnam")
  tab.click("Save record")
  expect tab.texts(problem)[0]
    .starts_with("Leave “outside Vietnam” and “ngoài Việt Nam” out of line 2's company.")
}

test "a name without those very words is saved, and marked only if it's shared abroad" {
  (company, sharing, shown) = each(
    ("Outside Games Vietnam", "Shared in Vietnam", "Outside Games Vietnam"),
    ("Fog Ltd", "Shared abroad", "Fog Ltd (outside Vietnam)"),
  )

  tab = sharing_gameplay_with(company, sharing)
  tab.click("Declaration")
  expect shown_lines(tab) == ["Gameplay activity | Game features | {shown} | Everyone"]
}

test "a game whose own code collects nothing is declared, and its backup opens" {
  tab = open_tab("/")
  add_game(tab, "Kites")
  start_record(tab, "Our own code", "The game itself")
  for step in ["It collects nothing", "Save record"] { tab.click(step) }
  expect tab.texts(css(".practices li, .record p"))
    == ["It collects nothing", "Recorded by the studio. Source: Code review"]

  fill_the_blanks(tab)
  for step in ["Finish declaration", "Games", "Save a backup of this game"] { tab.click(step) }
  declared = tab.texts(css(".paper"))
  expect tab.texts(css(".summary")) == ["This game collects no player data."]
  tab.click("Store answers")
  expect tab.texts(css(".answers strong")) == List.filled(30, "No")

  other = open_tab("/releases", browser: "other")
  open_backup(other, tab.downloads()[0].text())
  expect other.texts(css(".paper")) == declared

  tab.visit("/components?open=own_code")
  tab.click("Edit record of The game itself")
  expect tab.is_checked("It collects nothing")
  for step in ["Forget this record", "Forget it", "Declaration"] { tab.click(step) }
  expect tab.texts(css(".readiness span")) == ["1 unknown component to settle."]
  expect tab.is_disabled("Finish declaration")
  tab.click("Releases")
  expect tab.texts(css(".paper")) == declared
}

test "collecting nothing has to be chosen, with a source and no line, and adds no line" {
  tab = open_tab("/components?open=suong_mu")
  problem = css("form [role=alert]")
  tab.click("Record behavior of Session replays")
  expect not tab.is_checked("It collects nothing")
  for step in ["It collects nothing", "Save record"] { tab.click(step) }
  expect tab.texts(problem) == ["Say how you know this."]

  tab.type("How you know", "Their email")
  for step in ["It collects nothing", "Save record"] { tab.click(step) }
  expect tab.texts(problem)
    == ["List at least one thing that it collects, or tick “It collects nothing”."]

  tab.type("Data on line 1", "Crash data")
  for step in ["It collects nothing", "Save record"] { tab.click(step) }
  expect tab.texts(problem) == ["Line 1 is filled in. Remove it, or untick “It collects nothing”."]

  for step in ["Remove line 1", "Save record", "Declaration"] { tab.click(step) }
  expect tab.texts(css(".readiness span")) == ["5 contradicted answers to settle."]
  recorded = tab.texts(css(".paper"))
  for step in ["Components", "Remove Sương Mù Replay", "Declaration"] { tab.click(step) }
  expect tab.texts(css(".paper")) == recorded and tab.count(css("tbody tr")) == 11
}

const own_code_address = "/components?open=own_code"
const email_line = "Email address for sign-in, not shared"
const phone_line = "Phone number for sign-in, not shared"

// Two games have the same record, and the first one's is open in the form.
fn editing_a_record() -> BrowserTab {
  practices = [Practice { kind: :email, purpose: :accounts, partner: none }]
  saved = ["Kites", "Boats"].map(name => {
    var recorded = Game(name)
    recorded.draft.setup.set_status(:catalog(:own_code), :on)
    recorded.draft.setup.set_record(:catalog(:own_code), Record { source: "Ours", practices })
    json.encode(recorded)
  })

  tab = open_with_games(saved, own_code_address)
  tab.click("Edit record of The game itself")
  tab
}

fn add_phone_line_in_another_tab() -> BrowserTab {
  other = open_tab(own_code_address)
  other.click("Edit record of The game itself")
  add_line(other, "Phone number", "Sign-in", "Not shared")
  other.click("Save record")
  other
}

test "forgetting a record of a game that has been deleted meanwhile leaves the next game's alone" {
  tab = editing_a_record()
  tab.click("Forget this record")
  other = open_tab(own_code_address)
  delete_open_game(other)
  tab.click("Forget it")
  expect other.texts(css("hgroup .eyebrow, .practices li")) == ["Boats · draft 1.0", email_line]
}

test "saving a record doesn't drop a line that another tab has added meanwhile" {
  tab = editing_a_record()
  other = add_phone_line_in_another_tab()
  tab.type("How you know", "A code review")
  tab.click("Save record")
  expect other.texts(css(".practices li")) == [email_line, phone_line]
  expect tab.has_text(css("form [role=alert]"), "to: {email_line}; {phone_line}.")

  tab.click("Save record")
  expect other.texts(css(".practices li, .record p"))
    == [email_line, "Recorded by the studio. Source: A code review"]
}

test "a record that another tab has changed to collecting nothing isn't replaced unseen" {
  tab = editing_a_record()
  other = open_tab(own_code_address)
  other.click("Edit record of The game itself")
  for step in ["Remove line 1", "It collects nothing", "Save record"] { other.click(step) }
  tab.click("Save record")
  expect other.texts(css(".practices li")) == ["It collects nothing"]
  expect tab.has_text(css("form [role=alert]"), "to: It collects nothing.")
}

test "a record that another tab has forgotten is saved again only at the second try" {
  tab = editing_a_record()
  other = open_tab(own_code_address)
  for step in ["Edit record of The game itself", "Forget this record", "Forget it"] {
    other.click(step)
  }

  tab.click("Save record")
  expect tab.texts(css("form [role=alert]"))
    == ["Another tab has forgotten this record. Try again to go ahead anyway."]
  expect other.texts(css(".practices li")) == []
  tab.click("Save record")
  expect other.texts(css(".practices li")) == [email_line]
}

test "a record that another tab has added to isn't forgotten unseen" {
  tab = editing_a_record()
  tab.click("Forget this record")
  other = add_phone_line_in_another_tab()
  tab.click("Forget it")
  expect other.texts(css(".practices li")) == [email_line, phone_line]
  expect tab.has_text(css("form [role=alert]"), "Another tab has changed this record")
}

test "Escape doesn't throw away a record that's being typed" {
  tab = editing_a_record()
  add_line(tab, "Phone number", "Sign-in", "Not shared")
  for _ in 0..each(1, 3) { tab.press("escape") }
  tab.click("Keep editing")
  tab.click("Save record")
  expect tab.texts(css(".practices li")) == [email_line, phone_line]
}

type Exit = escape | back | reload

test "every way out of the form but its buttons asks first, just when something would be lost" {
  tab = open_tab("/")
  tab.click("Record it or take it out")
  tab.click("Record behavior of Session replays")
  change = each("nothing", "source", "choice", "line", "tick")
  match change {
    "source" => tab.type("How you know", "Their email")
    "choice" => tab.type("Sharing on line 1", "Shared abroad")
    "line" => tab.click("Add a line")
    "tick" => tab.click("It collects nothing")
    else => {}
  }

  match each(Exit.all) {
    :escape => tab.press("escape")
    :back => tab.back()
    :reload => tab.reload()
  }

  has_asked = tab.is_visible("Keep editing") or not tab.browser_messages().is_empty()
  expect has_asked == (change != "nothing")
  expect has_asked or not tab.is_visible("Save record")
}

test "a record that's discarded isn't saved, and leaving no longer asks" {
  tab = editing_a_record()
  add_line(tab, "Phone number", "Sign-in", "Not shared")
  tab.press("escape")
  tab.click("Discard it")
  expect tab.texts(css(".practices li")) == [email_line]
  tab.click("Releases")
  expect tab.address() == "/releases" and tab.browser_messages() == []
}

test "an added component can't put a catalog company in the wrong country either" {
  tab = open_game(pho_run(), gio_ads_card)
  tab.click("Edit record of Retargeting")
  tab.type("Company on line 1", "Sen Media")
  tab.click("Save record")
  expect tab.has_text(css("form [role=alert]"), "the catalog has Sen Media in Vietnam")
}

const ad_activity = "Ad activity for advertising, shared with Fog Ltd (outside Vietnam)"
const ad_id = "Advertising ID for ad targeting, shared with Fog Ltd (outside Vietnam)"
const both_unknown: List<Text> = ["Not known yet: Gió Ads", "Not known yet: Gió Ads › Retargeting"]

fn lines_from(version: Str) -> List<Text> {
  ["These lines are from version {version}. Check them, since nothing counts until you save."]
}

test "a new version's form starts with the old lines, which count only once they're saved" {
  tab = open_game(pho_run(), gio_ads_card)
  set_version(tab, "4.2")
  tab.click("Record behavior of Gió Ads")
  expect tab.texts(css("form h2")) == ["What does Gió Ads collect in version 4.2?"]
  expect tab.texts(css(".precedent")) == lines_from("4.1") and tab.value("How you know") == ""
  fields = ["Data", "Purpose", "Sharing", "Company"].map(it => tab.value("{it} on line 1"))
  expect fields == ["ad_activity", "advertising", "abroad", "Fog Ltd"]
  if each(false, true) { tab.press("escape") } else { tab.click("Cancel") }
  expect tab.texts(css(".gap")) == both_unknown

  for step in ["Record behavior of Gió Ads", "Save record"] { tab.click(step) }
  expect tab.texts(css("form [role=alert]")) == ["Say how you know this."]
  tab.type("How you know", "Their notes")
  tab.click("Save record")
  expect tab.texts(css(".gap")) == both_unknown[1..]

  tab.click("Record behavior of Retargeting")
  tab.type("How you know", "Their notes")
  add_line(tab, "Precise location", "Ad targeting", "Shared abroad", company: "Fog Ltd")
  for step in ["Save record", "Overview"] { tab.click(step) }
  questions: List<Text> = ["Is precise location collected?", "Is precise location shared?"]
  expect tab.texts(css(".blocker h3")) == questions
  expect tab.texts(css(".readiness span")) == ["2 contradicted answers to settle."]
  for question in questions { tab.click("Answer Yes: {question}") }
  for step in ["Review and finish", "Finish declaration"] { tab.click(step) }

  // The other tests start from here.
  expect json.try_decode<Game>(backup_of(tab)) == pho_run_updated()
}

test "going back to a version brings back its records, and forgetting takes only one version's" {
  tab = open_game(pho_run_updated(), gio_ads_card)
  overview = open_tab("/")
  set_version(tab, "4.1")
  expect tab.texts(css(".practices li")) == [ad_activity, ad_id]
  expect tab.count(css(".gap, [data-kind=precise_location]")) == 0
  expect overview.texts(css(".readiness span")) == ["2 unsupported answers to settle."]

  set_version(tab, "4.20")
  expect tab.texts(css(".gap")) == both_unknown
  set_version(tab, " 4.2 ")
  expect overview.texts(css(".readiness strong")) == ["Ready to declare."]

  tab.click("Edit record of Retargeting")
  expect tab.count(css(".precedent")) == 0
  for step in ["Forget this record", "Forget it"] { tab.click(step) }
  expect tab.texts(css(".gap")) == both_unknown[1..]
  set_version(tab, "4.1")
  expect tab.texts(css(".practices li")) == [ad_activity, ad_id] and tab.count(css(".gap")) == 0
}

test "the old lines are from the record that was saved last, even if it was saved unchanged" {
  tab = open_game(pho_run_updated(), gio_ads_card)
  set_version(tab, "4.1")
  for step in ["Edit record of Retargeting", "Save record"] { tab.click(step) }
  tab.reload()
  set_version(tab, "5")
  for (feature, version) in [("Gió Ads", "4.2"), ("Retargeting", "4.1")] {
    tab.click("Record behavior of {feature}")
    expect tab.texts(css(".precedent")) == lines_from(version) and tab.count(css("form .line")) == 1
    tab.click("Cancel")
  }
}

test "collecting nothing adds no line, and has to be chosen again for the next version" {
  tab = open_game(pho_run(), "/components")
  declaration = open_tab("/declaration")
  before = shown_lines(declaration)
  add_unlisted(tab, "Mây Push", "1", "Other", [])
  tab.click("Record behavior of Mây Push")
  tab.type("How you know", "Their email")
  for step in ["It collects nothing", "Save record"] { tab.click(step) }
  expect shown_lines(declaration) == before and not declaration.is_disabled("Finish declaration")

  edit_added(tab, "Mây Push", "Version", "2")
  expect tab.texts(css(".gap")) == ["Not known yet: Mây Push"]
  tab.click("Record behavior of Mây Push")
  expect not tab.is_checked("It collects nothing") and tab.value("Data on line 1") == ""
  expect tab.texts(css(".precedent"))
    == ["Version 1 was recorded as collecting nothing, which doesn't carry over."]
}

test "a record isn't saved unseen for a version that another tab has set meanwhile" {
  (tab, other) = (open_game(pho_run(), gio_ads_card), open_tab(gio_ads_card))
  tab.click("Edit record of Gió Ads")
  tab.type("How you know", "A call")
  set_version(other, "4.2")
  tab.click("Save record")
  expect tab.texts(css("form [role=alert]"))
    == ["Another tab has changed the version, which is now 4.2. Try again to go ahead for 4.2."]
  expect tab.value("How you know") == "A call" and tab.value("Company on line 1") == "Fog Ltd"
  expect other.texts(css(".gap")) == both_unknown

  if each(false, true) {
    tab.click("Save record")
    expect other.texts(css(".record p"))[0] == "Recorded by the studio. Source: A call"
  }

  set_version(other, "4.1")
  expect other.texts(css(".record p"))[0] == "Recorded by the studio. Source: Their guide"
}

test "two versions aren't mixed up when their records are alike, or both missing" {
  (tab, other) = (open_game(pho_run(), gio_ads_card), open_tab(gio_ads_card))
  set_version(tab, "4.2")
  tab.click("Record behavior of Gió Ads")
  tab.type("How you know", "Their guide")
  set_version(other, "4.3")
  tab.click("Save record")
  expect tab.has_text(css("form [role=alert]"), "which is now 4.3.")
  for step in ["Save record", "Edit record of Gió Ads", "Forget this record"] { tab.click(step) }

  set_version(other, "4.1")
  tab.click("Forget it")
  expect tab.has_text(css("form [role=alert]"), "which is now 4.1. Its record has: {ad_activity}.")
  expect other.count(css(".gap")) == 0
  set_version(other, "4.3")
  expect other.texts(css(".gap")) == both_unknown[1..]
}
