import json
import test_tabs { BrowserTab, css, open_tab }
import unicode
import ./change_log
import ./document { Document, Subject }
import ./rules/audience { Age }
import ./rules/component { Feature }
import ./rules/flows { derive }
import ./rules/game { Game }
import ./rules/graph { Graph }
import ./rules/practice { Partner, Practice }
import ./rules/setup { Record, Setup }
import ./rules/typed
import ./testing/disguises { Disguise }
import ./testing/page_steps {
  add_component, add_game, add_line, fill_line, fill_the_blanks, open_backup, shown_lines,
  start_record,
}
import ./testing/sample_games { date }

fn share_ad_activity(tab: BrowserTab, component: Str, feature: Str, company: Str) {
  start_record(tab, component, feature)
  fill_line(tab, "Ad activity", "Advertising", "Shared in Vietnam", company: company)
  tab.click("Save record")
}

fn rename_company(tab: BrowserTab, slug: Str, feature: Str, company: Str) {
  tab.visit("/components?open={slug}")
  tab.click("Edit record of {feature}")
  tab.type("Company on line 1", company)
  tab.click("Save record")
}

fn ad_activity_rows(tab: BrowserTab) -> List<Text> {
  shown_lines(tab).filter(it => it.starts_with("Ad activity"))
}

fn companies_on_map(tab: BrowserTab) -> List<Text> {
  tab.visit("/")
  tab.texts(css(".column:last-child span"))
}

test "a company that's retyped in another encoding or spacing is the same company" with test_tabs {
  set_time_limit(120s)  // It's a long story, and the map makes it run in Chromium.
  tab = open_tab("/components")
  add_game(tab, "Kites")
  share_ad_activity(tab, "Our own code", "The game itself", "Công ty Gió")
  for age in ["Children", "Teens"] { tab.click("The game itself: {age}") }
  fill_the_blanks(tab)
  tab.click("Finish declaration")

  rename_company(tab, "own_code", "The game itself", unicode.nfd("Công ty Gió"))
  for step in ["Declaration", "Changes since 1.0"] { tab.click(step) }
  expect tab.texts(css(".report li")) == [] and tab.has_text(css(".report"), "Nothing has changed")

  tab.click("Components")
  share_ad_activity(tab, "Sao La Playables", "Playable ads", "Công  ty Gió")
  for age in ["Children", "Adults"] { tab.click("Playable ads: {age}") }
  tab.click("Declaration")
  expect shown_lines(tab)
    == ["Ad activity | Advertising | Công ty Gió | Teens and adults everywhere"]
  expect companies_on_map(tab) == ["Công ty Gió"]
  tab.click(css(".node", text: "Công ty Gió"))
  expect tab.texts(css("tbody td:first-child")) == ["Sao La Playables", "Our own code"]

  rename_company(tab, "sao_la", "Playable ads", "Công ty Giò")
  tab.click("Declaration")
  expect shown_lines(tab).map(unicode.nfc) == [
    "Ad activity | Advertising | Công ty Giò | Teens everywhere",
    "Ad activity | Advertising | Công ty Gió | Adults everywhere",
  ]
  expect companies_on_map(tab).sorted() == ["Công ty Giò", "Công ty Gió"]
}

test "a catalog company that's typed with a doubled space has no second row" with test_tabs {
  tab = open_tab("/components")
  add_game(tab, "Kites")
  add_component(tab, "Sen Ads")
  share_ad_activity(tab, "Our own code", "The game itself", "Sen  Media")
  tab.click("Declaration")
  expect ad_activity_rows(tab) == ["Ad activity | Advertising | Sen Media | Everyone"]
}

// An earlier edition of the page wrote this file, so don't make it again. Its release 1.0 shares ad
// activity with Sen Ads' "Sen Media", and with its own code's "Sen  Media".
const two_sen_medias: Str = embed "golden/two_sen_medias.json"

test "a release that was finished with one company in two rows opens, and has one" with test_tabs {
  tab = open_tab("/releases")
  open_backup(tab, two_sen_medias)
  tab.reload()
  expect tab.texts(css(".versions strong")) == ["1.0"] and tab.count(css("main [role=alert]")) == 0
  expect ad_activity_rows(tab) == ["Ad activity | Advertising | Sen Media | Everyone"]
  tab.click("Download")
  expect tab.downloads()[0].text().lines().count(it => it == "Ad activity") == 1
}

test "one record with a company in two spellings has one entry on the map and in the changes"
    with test_tabs {
  set_time_limit(120s)  // The map makes it run in Chromium, which takes seconds.
  tab = open_tab("/components")
  add_game(tab, "Kites")
  fill_the_blanks(tab)
  for step in ["Finish declaration", "Components"] { tab.click(step) }
  share_ad_activity(tab, "Our own code", "The game itself", "Fog Ltd")
  tab.click("Edit record of The game itself")
  add_line(tab, "Ad activity", "Advertising", "Shared in Vietnam", company: "Fog\u{a0}Ltd")
  for step in ["Save record", "Declaration", "Changes since 1.0"] { tab.click(step) }
  expect tab.texts(css(".report li")).filter(it => it.contains("Fog"))
    == ["+ Ad activity for advertising, shared with Fog Ltd Everyone · Our own code"]

  expect companies_on_map(tab) == ["Fog Ltd"]
  tab.click(css(".node", text: "Fog Ltd"))
  expect tab.count(css("tbody tr")) == 1
}

test "a record with one line in two spacings lists both, and is declared in one row"
    with test_tabs {
  tab = open_tab("/")
  add_game(tab, "Kites")
  start_record(tab, "Sương Mù Replay", "Session replays")
  fill_line(tab, "Ad activity", "Advertising", "Shared in Vietnam", company: "Fog Ltd")
  add_line(tab, "Ad activity", "Advertising", "Shared in Vietnam", company: "Fog  Ltd")
  tab.click("Save record")
  expect tab.texts(css(".practices li"))
    == List.filled(2, "Ad activity for advertising, shared with Fog Ltd")
  tab.click("Declaration")
  expect shown_lines(tab) == ["Ad activity | Advertising | Fog Ltd | Everyone"]
}

// Each differs from another in just its case, its accents or its country.
table Company | label: Str    | is_abroad: Bool {
  gio         | "Công ty Gió" | false
  gio_abroad  | "Công ty Gió" | true
  gio_grave   | "Công ty Giò" | false
  gio_lower   | "công ty gió" | false
  sen         | "Sen Media"   | false
}

data Typed { company: Company, disguise: Disguise }
data Recorded { lines: List<Typed>, age: Age } where 1 <= lines.size <= 3

// Sen Ads is on for everyone, and two other features share its ad activity, each for one age group.
fn setup_of(records: (Recorded, Recorded), is_disguised: Bool) -> Setup {
  var setup = Setup()
  setup.set_status(:catalog(:sen), :on)
  features: List<Feature> = [:catalog(:sao_la), :catalog(:own_code)]
  for at, record in [records.0, records.1] {
    practices = record.lines.map(line => {
      Typed { company, disguise } = line
      name = if is_disguised { disguise.over(company.label) } else { "{company.label}" }
      partner = Partner { name, is_abroad: company.is_abroad }
      Practice { kind: :ad_activity, purpose: :advertising, partner }
    })

    setup.set_status(features[at].component(), :on)
    setup.set_record(features[at], Record { source: "Ours", practices: Set.of(practices).keys() })

    for age in Age.all {
      setup.switch(features[at], age.audiences(), age == record.age)
    }
  }

  setup
}

// The draft's rows, the size of each column of its map, and its changes since a saved release.
fn all_that_is_read(released: Setup, drafted: Setup) -> (List<Text>, List<Size>, List<Text>) {
  var game = Game("Kites")
  game.draft.setup = released
  game.draft.answer_the_rest()
  expect game.finish(date("2027-01-08"))
  saved = json.try_decode<Game>(json.encode(game)) else panic("a finished game opens")

  flows = derive(drafted)
  rows = Document.of(Subject { game: "Kites", version: "1.1", stage: :draft, flows }, :en).rows
  entries = change_log.since(saved.releases[0], drafted, flows).flat_map(it => it.entries)
  (
    rows.map(it => typed.as_read("{it.kind} {it.partner} {it.players}")),
    Graph(flows, [], []).columns.map(it => it.size),
    entries.map(it => typed.as_read("{it.mark.sign} {it.text} {it.note}")),
  )
}

test "how companies are typed makes no difference to the declaration, the map or the changes" (
  before: (Recorded, Recorded),
  after: (Recorded, Recorded),
) {
  plain = all_that_is_read(setup_of(before, false), setup_of(after, false))
  expect all_that_is_read(setup_of(before, true), setup_of(after, true)) == plain

  // Sen Ads also has two other rows, one of which isn't shared.
  companies = Set.of((after.0.lines + after.1.lines).map(it => it.company) + [Company.sen])
  expect plain.0.size == companies.size + 2 and plain.1[2] == companies.size + 1
}
