import json
import test_tabs { BrowserTab, css, open_tab }
import ../rules/audience { Age, Audience, Region }
import ../rules/game { Game }
import ../testing/page_steps { add_component, add_game, backup_of, shown_lines }
import ../testing/stored_games { open_game }

with test_tabs

test "data stays on the list until the last component that collects it is off" {
  tab = open_tab("/components")
  sources = css("[data-kind=device_id] .tag")
  expect tab.texts(sources) == ["Sen Ads", "Tre Metrics", "Đom Đóm Crashes"]
  tab.click("Enable Tre Metrics")
  tab.click("Enable Sen Ads")
  expect tab.texts(sources) == ["Đom Đóm Crashes"]
  tab.click("Enable Đom Đóm Crashes")
  expect tab.texts(css(".kind strong"))
    == ["Email address", "Player ID", "Approximate location", "Precise location", "Advertising ID"]
  expect tab.count(css(".kind .eyebrow")) == 3
}

test "one audience is enough to put data on the list, and it's still there after a reload" {
  tab = open_tab("/components")
  tab.click("Options of Tre Metrics")
  expect tab.count(css("[data-kind=purchases]")) == 0
  tab.click("Revenue reports: Teens in Europe")
  tab.reload()
  expect tab.is_checked("Revenue reports: Teens in Europe")
  expect tab.texts(css("[data-kind=purchases] .tag")) == ["Tre Metrics"]
}

test "a heading switches its whole line, and an option can't outrun its core" {
  tab = open_tab("/components?open=tre")
  tab.click("Play statistics: Children")
  tab.click("Play statistics: Europe")
  expect tab.is_checked("Play statistics: Children in Europe")
  tab.click("Play statistics: Europe")
  expect tab.texts(css("#component-tre .reach")) == ["Analytics · Teens and adults outside Europe"]
  expect tab.is_disabled("Revenue reports: Children in Vietnam")

  tab.click("Revenue reports: All")
  tab.click("Play statistics: All")
  expect tab.is_checked("Revenue reports: Teens in Vietnam")
  expect not tab.is_checked("Revenue reports: Children in Vietnam")
}

fn ads_box(audience: Audience) -> Text { "Personalized ads: {english.players([audience])}" }

fn ticked_boxes(tab: BrowserTab) -> List<Audience> {
  Audience.all.filter(it => tab.is_checked(ads_box(it)))
}

// Who is told that their advertising ID is used.
fn targeted() -> List<Text> {
  tab = open_tab("/declaration")
  for step in ["Games", "Kites"] { tab.click(step) }
  lines = shown_lines(tab)
  tab.close()
  lines.filter_map(line => {
    players = try line.strip_prefix("Advertising ID | Ad targeting | Sen Media | ")
    some("{players}")
  })
}

fn with_dimmed_children() -> BrowserTab {
  tab = open_tab("/components")
  add_game(tab, "Kites")
  add_component(tab, "Sen Ads")
  for step in ["Options of Sen Ads", "Personalized ads: All", "Showing ads: Children"] {
    tab.click(step)
  }

  tab
}

test "an option shows the ticks that it keeps for players whom its component leaves out" {
  tab = with_dimmed_children()
  expect ticked_boxes(tab) == Audience.all and tab.count(css(".dimmed :checked")) == 4
  expect targeted() == ["Teens and adults everywhere"]

  for step in ["Personalized ads: Teens", "Personalized ads: Adults"] { tab.click(step) }
  expect ticked_boxes(tab) == Age.child.audiences() and targeted() == []

  tab.click(ads_box(:vn_child))
  expect tab.is_disabled(ads_box(:vn_child)) and not tab.is_checked(ads_box(:vn_child))
  tab.click("Showing ads: Children")
  expect targeted() == ["Children outside Vietnam"] and tab.count(css(".dimmed")) == 0
}

test "the ticks that a trace doesn't turn off are shown, and can be cleared" {
  tab = with_dimmed_children()
  denial = "Is advertising ID collected? No"
  for step in ["Next: the questionnaire", denial, "Turn off for these players"] { tab.click(step) }
  tab.visit("/components?open=sen")
  expect ticked_boxes(tab) == Age.child.audiences() and tab.count(css(".dimmed :checked")) == 4

  if each(false, true) {
    tab.click("Personalized ads: Children")
  } else {
    for audience in Age.child.audiences() { tab.click(ads_box(audience)) }
  }

  for step in ["Showing ads: Children", "Next: the questionnaire", denial] { tab.click(step) }
  expect tab.attribute(denial, "aria-pressed") == "true" and targeted() == []
}

type Control = box(Audience) | age(Age) | region(Region) | all
data Press { is_on_option: Bool, control: Control }
type Presses = List<Press> where it.size <= 3

fn Press.target(self) -> Text {
  place = match @control {
    :box(audience) => english.players([audience])
    :age(age) => "{age.label}"
    :region(region) => "{region.label}"
    :all => "All"
  }

  "{if @is_on_option { "Personalized ads" } else { "Showing ads" }}: {place}"
}

test "whatever is pressed, an option runs only for players whose box showed a tick" (
  left_out: Set<Audience>,
  ticked: Set<Audience>,
  presses: Presses,
) {
  set_time_limit(120s)  // Reading the whole grid after each press takes seconds.
  var game = Game("Kites")
  game.draft.setup.set_status(:catalog(:sen), :on)
  game.draft.setup.switch(:catalog(:sen), left_out.keys(), false)
  game.draft.setup.switch(:catalog(:sen_personalized), ticked.keys(), true)
  tab = open_game(game, "/components?open=sen")

  var shown = ticked_boxes(tab)
  for press in presses {
    if tab.is_disabled(press.target()) { continue }
    tab.click(press.target())

    // A box gets a tick only from a press on its own grid, and only where its component's has one.
    now = ticked_boxes(tab)
    for audience in now.filter(it => not shown.has(it)) {
      expect press.is_on_option and tab.is_checked("Showing ads: {english.players([audience])}")
    }

    shown = now
  }

  if tab.count(css("[data-feature=sen] :checked")) < 12 { tab.click("Showing ads: All") }
  saved = json.try_decode<Game>(backup_of(tab)) else panic("a backup can be read")
  expect saved.draft.setup.reach(:catalog(:sen_personalized)) == shown
}

test "each box in a grid is under its own region, and beside its own age group" {
  tab = open_tab("/components?open=tre")
  grid = "[data-feature=tre_revenue] .grid"
  expect tab.texts(css("{grid} button"))
    == ["All", "Vietnam", "Europe", "USA", "Other", "Children", "Teens", "Adults"]

  // The grid is five cells wide, and its first box is the seventh cell.
  for row, age in ["Children", "Teens", "Adults"] {
    for column, place in ["Vietnam", "Europe", "the USA", "other regions"] {
      box = css("{grid} label:nth-child({7 + row * 5 + column}) input")
      expect tab.attribute(box, "aria-label") == "Revenue reports: {age} in {place}"
    }
  }
}

test "Undo brings a removed component back as it was" {
  tab = open_tab("/components")
  tab.click("Remove Cá Chép Video")
  expect tab.count(css(".component")) == 6
  tab.click("Undo")
  expect tab.texts(css("#component-ca_chep .reach")) == ["Advertising · Turned off"]
}

test "two tabs keep each other's changes" {
  (first, second) = (open_tab("/components"), open_tab("/components"))
  first.click("Enable Tre Metrics")
  second.click("Enable Sen Ads")
  expect first.texts(css("[data-kind=device_id] .tag")) == ["Đom Đóm Crashes"]
  expect second.texts(css("[data-kind=device_id] .tag")) == ["Đom Đóm Crashes"]
}

test "a double click doesn't also remove the component that moves up" {
  tab = open_tab("/components")
  tab.double_click("Remove Sen Ads")
  expect tab.count(css(".component")) == 6
}

test "a component that was off is on when it's added again, for the players that it had" {
  tab = open_tab("/components")
  reach = css("#component-ca_chep .reach")
  expect tab.texts(reach) == ["Advertising · Turned off"]
  tab.click("Remove Cá Chép Video")
  add_component(tab, "Cá Chép Video")
  expect tab.texts(reach) == ["Advertising · Teens and adults everywhere"]
}
