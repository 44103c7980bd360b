import test_tabs { BrowserTab, css, open_tab }
import ../testing/page_steps { add_component, add_game }

with test_tabs

test "answers from the last release that have gone wrong are each traced to a feature" {
  tab = open_tab("/questionnaire")
  expect tab.texts(css(".tally span")) == ["25 of 30 answers agree with the components"]
  nearby = "Chợ Nổi Exchange › Nearby offers"
  expect tab.texts(css(".cause a")) == ["Cổng Làng ID", "Cổng Làng ID", nearby, nearby, nearby]
  expect tab.texts(css(".cause small"))[3..] == ["Teens and adults in Vietnam", "Teens in Vietnam"]

  tab.click("Is email address collected? Yes")
  expect tab.texts(css(".tally span")) == ["26 of 30 answers agree with the components"]
}

test "a false No is refused, with every enabled component that collects it" {
  tab = open_tab("/questionnaire")
  tab.click("Is advertising ID collected? No")
  expect tab.texts(css("[role=alert] .cause a"))
    == ["Sen Ads › Personalized ads", "Chợ Nổi Exchange"]
  expect tab.texts(css("[role=alert] .cause small"))
    == ["Adults outside Europe", "Teens and adults everywhere"]
  tab.reload()
  expect tab.attribute("Is advertising ID collected? Yes", "aria-pressed") == "true"
}

test "a refused No is accepted once its cause is turned off, and Undo contradicts it again" {
  tab = open_tab("/questionnaire")
  tab.click("Is gameplay activity collected? No")
  tab.click(css("[role=alert] .cause button"))
  expect tab.has_text(css(".no-source"), "It was true with Tre Metrics, but isn't any more.")
  tab.click("Is gameplay activity collected? No")
  expect tab.count(css(".no-source")) == 0
  expect tab.attribute("Is gameplay activity collected? No", "aria-pressed") == "true"

  tab.click("Undo")
  expect tab.is_visible("Is gameplay activity collected? Your “No” is now contradicted by:")
}

test "a Yes that nothing supports is kept, and flagged" {
  tab = open_tab("/questionnaire")
  tab.click("Is phone number collected? Yes")
  expect tab.is_visible("Is phone number collected? No component supports your “Yes”.")
  expect tab.has_text(css(".no-source"), "An unknown component may also account for it")
  expect tab.texts(css("nav .count")) == ["1 to settle", "6 to settle"]
}

const advice = "Answer No, or if the game does this by itself, add “Our own code” in Components and record it there."

// On the questionnaire, and then on the overview.
fn advice_on_yes(tab: BrowserTab, question: Str) -> List<Text> {
  tab.visit("/questionnaire")
  tab.click("{question} Yes")
  expect tab.is_visible("{question} No component supports your “Yes”.")
  beside_the_answer = tab.texts(css(".no-source"))
  tab.visit("/")
  beside_the_answer + tab.texts(css(".no-source"))
}

test "a Yes isn't said to have been true with a component that only the copied game had" {
  tab = open_tab("/components")
  for step in ["Remove Cổng Làng ID", "Remove Sương Mù Replay", "Games", "New game…"] {
    tab.click(step)
  }

  tab.type("Name of the game", "Chè Match")
  tab.click("Start with the components of Bánh Mì Dash")
  tab.click("Save")
  expect advice_on_yes(tab, "Is email address collected?") == [advice, advice]
}

test "a Yes isn't said to have been true with an option that never ran" {
  tab = open_tab("/components")
  add_game(tab, "Kites")
  add_component(tab, "Bạn Bè Connect")
  for step in ["Enable Bạn Bè Connect", "Options of Bạn Bè Connect", "Friends leaderboard: All"] {
    tab.click(step)
  }

  expect advice_on_yes(tab, "Is friends list collected?") == [advice, advice]
}

test "a Yes is said to have been true with the component that made it so in the latest release" {
  tab = open_tab("/components")
  for step in ["Remove Sương Mù Replay", "Enable Tre Metrics"] { tab.click(step) }
  expected = "It was true with Tre Metrics, but isn't any more. {advice}"
  expect advice_on_yes(tab, "Is gameplay activity collected?") == [expected, expected]
}
