import test_tabs { css }
import ./helpers { hollow_game, open_with_games }

with test_tabs

test "a game that can't be read leaves the others as they were" {
  tab = open_with_games([json.encode(Game("Kites")), hollow_game], "/components")
  expect tab.texts(css("hgroup .eyebrow")) == ["Kites · draft 1.0"]
  expect tab.has_text(css("main [role=alert]"), "couldn't be read")
}
