import test_tabs { css, open_tab }
import ./rules/added { Edits }
import ./rules/audience { Audience }
import ./rules/game { Game }
import ./rules/practice { Kind, Partner, Practice }
import ./rules/setup { Record }
import ./testing/page_steps { fill_line }
import ./testing/sample_games { gio_ads_card, pho_run, pho_run_updated }
import ./testing/stored_games { open_game }

with test_tabs

test "the README's example runs as it's shown" {
  tab = open_tab("/")
  expect tab.is_visible("5 contradicted answers and 1 unknown component to settle.")
  for step in ["Record it or take it out", "Record behavior of Session replays"] { tab.click(step) }
  tab.type("How you know", "Their email")
  fill_line(tab, "Gameplay activity", "Analytics", "Not shared")
  for step in ["Save record", "Overview"] { tab.click(step) }

  for kind in ["email address", "player ID", "precise location"] {
    tab.click("Answer Yes: Is {kind} collected?")
  }

  tab.click("Answer Yes: Is precise location shared?")
  expect tab.texts(css(".blocker h3, .cause :is(a, small)")) == [
    "Is data from anyone under 18 used to target ads?",
    "Chợ Nổi Exchange › Nearby offers",
    "Teens in Vietnam",
  ]
  tab.click("Turn off for these players")
  expect tab.texts(css(".readiness strong")) == ["Ready to declare."]

  for step in ["Review and finish", "Finish declaration", "Download"] { tab.click(step) }
  expect tab.is_visible(
    "This game collects 9 kinds of player data, and shares 4 with other companies."
  )
  expect tab.downloads().map(it => it.name) == ["Bánh Mì Dash 1.5 – For players (en).txt"]
}

// Everything is on for everyone, and each unknown feature shares all 13 kinds with its own company.
fn largest_game() -> Game {
  var largest = Game("AVeryLongNameWithNoSpaces".repeat(3))
  for feature in largest.draft.setup.features() {
    largest.draft.setup.set_status(feature.component(), :on)
    largest.draft.setup.switch(feature, Audience.all, true)
    if feature.catalog_record() is not none { continue }

    partner = Partner { name: "{feature.slug().repeat(5)} Ltd", is_abroad: true }
    practices = Kind.all.map(kind => Practice { kind, purpose: :targeting, partner })
    largest.draft.setup.set_record(feature, Record { source: "A test", practices })
  }

  largest.draft.answer_the_rest()
  largest
}

test "the longest declaration shows every one of its lines" {
  tab = open_game(largest_game(), "/declaration")

  // The catalog records 30 practices, of which 4 repeat another's. Another 3 keep what's shared
  // elsewhere: player ID for sign-in, and gameplay activity for analytics and for game features.
  expect tab.count(css("tbody tr")) == 30 - 4 - 3 + 4 * 13
  expect not tab.is_disabled("Finish declaration")
}

test "every screen fits a small phone" {
  tab = open_game(largest_game(), "/components?open=cho_noi")
  tab.resize(360, 740)
  expect not tab.overflows_horizontally(css("html"))
  for step in ["Overview", "Questionnaire", "Declaration", "Finish declaration", "Store answers"] {
    tab.click(step)
    expect (step, tab.overflows_horizontally(css("html"))) == (step, false)
  }
}

test "an added component's long names fit a small phone" {
  var game = pho_run()
  long = "AVeryLongNameWithNoSpaces".repeat(3)
  expect game.revise_component(1, Edits { name: long, renamed: Map.of_pairs([(1, long)]) }) is none
  expect game.draft.setup.add_component(Edits { name: "Mây {long}", version: long }) is none

  tab = open_game(game, "/")
  tab.resize(360, 740)
  (address, steps, box) = each<(Text, List<Text>, Text)>(
    ("/", [], "html"),
    ("/questionnaire", ["Is advertising ID collected? No"], "html"),
    (gio_ads_card, [], "html"),
    (gio_ads_card, ["Add components"], "dialog[open]"),
    (gio_ads_card, ["Update or edit {long}"], "dialog[open]"),
    ("/components?open=added-2", ["Record behavior of Mây {long}"], "dialog[open]"),
  )

  tab.visit(address)
  for step in steps { tab.click(step) }
  expect not tab.overflows_horizontally(css(box))
}

test "a long name that's in doubt fits a small phone" {
  var game = pho_run()
  expect game.revise_component(1, Edits {
    name: "AVeryLongNameWithNoSpaces".repeat(3),
    version: "4.2",
  }) is none

  tab = open_game(game, "/")
  tab.resize(360, 740)
  for step in ["Questionnaire", "Declaration", "Changes since 1.0"] {
    tab.click(step)
    expect (step, tab.overflows_horizontally(css("html"))) == (step, false)
  }
}

test "an address that has no screen says so, and leads to the overview" {
  tab = open_tab("/nowhere")
  expect tab.texts(css("h1")) == ["There's nothing at this address."]
  tab.click("Go to the overview")
  expect tab.address() == "/"
}

test "nothing that's pressed or typed breaks the page" {
  set_time_limit(120s)  // Its 40 steps run in Chromium, and take seconds.
  open_tab(each("/", "/components?open=suong_mu", "/releases")).run_random_steps(40)
}

test "nothing that's pressed or typed on an added component breaks the page" {
  set_time_limit(120s)  // Its 40 steps run in Chromium, and take seconds.
  open_game(pho_run_updated(), gio_ads_card).run_random_steps(40)
}
