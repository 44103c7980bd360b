import test_tabs { css, open_tab }
import ../rules/added { Edits }
import ../rules/component { AddedFeature, Component }
import ../testing/sample_games { pho_run }
import ../testing/stored_games { open_game }

with test_tabs

test "the map shows one audience's data, and only the contradictions that concern it" {
  tab = open_tab("/")
  expect tab.texts(css(".node.disputed span")) == ["Precise location", "Email address", "Player ID"]
  expect tab.count(css(".line.disputed")) == 6

  tab.type("Age group", "Teens (13 to 17)")
  tab.type("Region", "Europe")
  expect tab.texts(css(".node.disputed span")) == ["Email address", "Player ID"]
  expect tab.texts(css(".column:last-child span")) == ["Sen Media", "Floating Market", "Not shared"]

  tab.type("Age group", "Children (under 13)")
  expect tab.texts(css(".column:last-child span")) == ["Not shared"]
  expect tab.count(css(".line")) == 7 + 5
}

test "picking a company follows only the data that reaches it" {
  tab = open_tab("/")
  tab.click(css(".node", text: "Floating Market"))
  expect tab.texts(css(".node:not(.dim) span"))
    == ["Chợ Nổi Exchange", "Advertising ID", "Floating Market"]
  expect tab.count(css(".line:not(.dim)")) == 2
  expect tab.texts(css("tbody td")) == [
    "Chợ Nổi Exchange",
    "Advertising ID for advertising, shared with Floating Market (outside Vietnam)",
    "Teens and adults everywhere",
  ]
}

test "a line is red only for the audiences that make an answer false" {
  tab = open_tab("/")
  tab.click("Answer Yes: Is precise location collected?")
  tab.click("Answer Yes: Is precise location shared?")

  // Targeting teens is still denied. That's from the 2nd of 6 components to the 4th of 10 kinds.
  red_line = css(".line.disputed[data-category=advertising]")
  expect tab.attribute(red_line, "d") == "M 0 25.00 C 50 25.00 50 35.00 100 35.00"
  tab.type("Age group", "Adults (18 and over)")
  expect tab.count(red_line) == 0 and tab.is_visible("Precise location")
}

test "a component that's named like another's option has a row of its own" {
  var game = pho_run()
  record = game.draft.setup.studio_record(:added(AddedFeature { component: 1, option: 1 }))
  expect game.draft.setup.add_component(Edits { name: "Gió Ads › Retargeting", version: "1" })
    is none
  game.draft.setup.set_record(Component.added(2).core(), record)

  tab = open_game(game, "/")
  tab.click(css(".node", text: "Advertising ID"))
  expect tab.texts(css("tbody td:last-child")) == ["Adults outside Europe", "Everyone"]
}
