import test_tabs { css, open_tab }

with test_tabs

test "answers from the last release that have gone wrong are each traced to a feature" {
  tab = open_tab("/questionnaire")
  expect tab.texts(css(".tally span")) == ["25 of 30 answers agree with the components"]
  nearby = "Chợ Nổi Exchange › Nearby offers"
  expect tab.texts(css(".cause a")) == ["Cổng Làng ID", "Cổng Làng ID", nearby, nearby, nearby]
  expect tab.texts(css(".cause small"))[3..] == ["Teens and adults in Vietnam", "Teens in Vietnam"]

  tab.click("Is email address collected? Yes")
  expect tab.texts(css(".tally span")) == ["26 of 30 answers agree with the components"]
}

test "a false No is refused, with every enabled component that collects it" {
  tab = open_tab("/questionnaire")
  tab.click("Is advertising ID collected? No")
  expect tab.texts(css("[role=alert] .cause a"))
    == ["Sen Ads › Personalized ads", "Chợ Nổi Exchange"]
  expect tab.texts(css("[role=alert] .cause small"))
    == ["Adults outside Europe", "Teens and adults everywhere"]
  tab.reload()
  expect tab.attribute("Is advertising ID collected? Yes", "aria-pressed") == "true"
}

test "a refused No is accepted once its cause is turned off, and Undo contradicts it again" {
  tab = open_tab("/questionnaire")
  tab.click("Is gameplay activity collected? No")
  tab.click(css("[role=alert] .cause button"))
  expect tab.has_text(css(".no-source"), "It was true with Tre Metrics, but isn't any more.")
  tab.click("Is gameplay activity collected? No")
  expect tab.count(css(".no-source")) == 0
  expect tab.attribute("Is gameplay activity collected? No", "aria-pressed") == "true"

  tab.click("Undo")
  expect tab.is_visible("Is gameplay activity collected? Your “No” is now contradicted by:")
}

test "a Yes that nothing supports is kept, and flagged" {
  tab = open_tab("/questionnaire")
  tab.click("Is phone number collected? Yes")
  expect tab.is_visible("Is phone number collected? No component supports your “Yes”.")
  expect tab.has_text(css(".no-source"), "An unknown component may also account for it")
  expect tab.texts(css("nav .count")) == ["1 to settle", "6 to settle"]
}
