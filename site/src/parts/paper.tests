// The rows of a declaration, as the screens show and export them.
import test_tabs { BrowserTab, css, open_tab, wait }
import ../testing/page_steps {
  add_component, add_game, add_line, fill_line, fill_the_blanks, open_backup, shown_lines,
  start_record,
}
import ../testing/stored_games { open_with_games }

with test_tabs

// An earlier edition of the page wrote this file, so don't make it again. Its release 1.0 has Khách
// Pass and Bạn Bè Connect, both on for everyone.
const old_backup: Str = embed "../golden/two_sign_ins.json"

const sign_ins: List<Text> = ["Khách Pass", "Bạn Bè Connect"]

const sign_in_lines: List<Text> = [
  "Name | Sign-in | Not shared | Everyone",
  "Player ID | Sign-in | Bạn Bè Social | Everyone",
  "Device ID | Sign-in | Not shared | Everyone",
]

fn new_game_with(components: [Text]) -> BrowserTab {
  tab = open_tab("/components")
  add_game(tab, "Phở Run")
  tab.click("Add components")
  for component in components { tab.click("Add {component}") }
  tab.click("Done")
  tab
}

fn social_sign_in_for_adults() -> BrowserTab {
  tab = new_game_with(sign_ins)
  tab.click("Options of Bạn Bè Connect")
  tab.click("Social sign-in: Children")
  tab.click("Social sign-in: Teens")
  tab
}

fn finish(tab: BrowserTab) {
  fill_the_blanks(tab)
  tab.click("Finish declaration")
}

fn lines_about(tab: BrowserTab, kind: Str) -> List<Text> {
  shown_lines(tab).filter(it => it.starts_with("{kind} |"))
}

// In a copy or a download, each line is a paragraph: its data, and then three labeled values.
fn exported_lines(text: Str) -> List<Text> {
  text.split_text("\n\n").list().filter_map(paragraph => {
    [kind, purpose, partner, players] = paragraph.lines() else return none
    values =
      [purpose, partner, players].filter_map(it => it.cut_text(": ").1.map(value => "{value}"))
    some("{kind} | {values.join(" | ")}")
  })
}

test "data that's shared for everyone has no Not shared line" {
  tab = new_game_with(sign_ins)
  if each(false, true) { finish(tab) } else { tab.click("Declaration") }
  expect shown_lines(tab) == sign_in_lines
  expect tab.texts(css(".summary"))
    == ["This game collects 3 kinds of player data, and shares 1 with other companies."]
}

test "Not shared covers just the players whose data isn't shared, in both languages" {
  tab = social_sign_in_for_adults()
  tab.click("Declaration")
  expect lines_about(tab, "Player ID") == [
    "Player ID | Sign-in | Bạn Bè Social | Adults everywhere",
    "Player ID | Sign-in | Not shared | Children and teens everywhere",
  ]
  tab.click("Tiếng Việt")
  expect lines_about(tab, "Mã người chơi") == [
    "Mã người chơi | Đăng nhập | Bạn Bè Social | Người lớn ở mọi nơi",
    "Mã người chơi | Đăng nhập | Không chia sẻ | Trẻ em và thiếu niên ở mọi nơi",
  ]
}

test "a release has its draft's lines on screen, and when it's copied, downloaded or printed" {
  language = each(Language.en, Language.vi)
  tab = social_sign_in_for_adults()
  tab.click("Declaration")
  tab.click(language.label)
  drafted = shown_lines(tab)
  expect drafted.size == 4

  finish(tab)
  tab.click(language.label)
  tab.click("Copy")
  tab.click("Download")
  expect shown_lines(tab) == drafted
  expect exported_lines(tab.downloads()[0].text()) == drafted
  expect tab.copied() == tab.downloads()[0].text()
  tab.set_printing(true)
  expect shown_lines(tab) == drafted
}

test "sharing that the studio has recorded counts as the catalog's does" {
  tab = social_sign_in_for_adults()
  add_component(tab, "Our own code")
  tab.click("Options of Our own code")
  tab.click("The game itself: Children")
  tab.click("The game itself: Adults")
  tab.click("Record behavior of The game itself")
  tab.type("How you know", "We wrote it")
  fill_line(tab, "Player ID", "Sign-in", "Shared abroad", company: "Fog Ltd")
  tab.click("Save record")
  tab.click("Declaration")
  expect lines_about(tab, "Player ID").sorted() == [
    "Player ID | Sign-in | Bạn Bè Social | Adults everywhere",
    "Player ID | Sign-in | Fog Ltd (outside Vietnam) | Teens everywhere",
    "Player ID | Sign-in | Not shared | Children everywhere",
  ]
}

test "Not shared comes back when the component that shares is turned off" {
  tab = new_game_with(sign_ins)
  tab.click("Enable Bạn Bè Connect")
  tab.click("Declaration")
  expect lines_about(tab, "Player ID") == ["Player ID | Sign-in | Not shared | Everyone"]
}

test "an option that shares narrows its own component's Not shared, for that data alone" {
  tab = new_game_with(["Tre Metrics"])
  tab.click("Options of Tre Metrics")
  tab.click("Industry benchmarks: Adults in Vietnam")
  tab.click("Declaration")
  expect shown_lines(tab) == [
    "Device ID | Analytics | Not shared | Everyone",
    "Gameplay activity | Analytics | Not shared | Children and teens everywhere; adults outside Vietnam",
    "Gameplay activity | Analytics | Tre Labs | Adults in Vietnam",
  ]
}

test "sharing for another purpose leaves Not shared alone" {
  tab = new_game_with(["Bạn Bè Connect", "Đom Đóm Crashes"])
  tab.click("Options of Đom Đóm Crashes")
  tab.click("Crashes by account: All")
  tab.click("Declaration")
  expect lines_about(tab, "Player ID") == [
    "Player ID | Sign-in | Bạn Bè Social | Everyone",
    "Player ID | Analytics | Not shared | Everyone",
  ]
}

test "a release that an earlier edition saved has true lines, and keeps its date and answers" {
  is_backup = each(true, false)
  tab = if is_backup {
    open_tab("/components")
  } else {
    open_with_games([old_backup], "/components")
  }

  wait(48h)  // A test starts on the day of that release.
  if is_backup { open_backup(tab, old_backup) }
  tab.click("Releases")
  expect tab.texts(css(".edition")) == ["Version 1.0 · Declared on 2027-03-01"]
  expect shown_lines(tab) == sign_in_lines

  tab.click("Store answers")
  answers = tab.texts(css(".answers li"))
  expect answers.size == 30
  expect answers.filter(it => not it.ends_with("No")) == [
    "Is name collected? Yes",
    "Is player ID collected? Yes",
    "Is device ID collected? Yes",
    "Is player ID shared? Yes",
    "Is any data collected from children under 13? Yes",
  ]
}

test "a company's name can't pass for Not shared, in either language" {
  name = each(
    "Not shared",
    "NOT SHARED",
    "Không chia sẻ",
    "KHÔNG CHIA SẺ",
    "Not  shared",
    "Not sh\u{200b}ared",
  )
  tab = new_game_with(["Our own code"])
  tab.click("Options of Our own code")
  tab.click("Record behavior of The game itself")
  tab.type("How you know", "We wrote it")
  fill_line(tab, "Player ID", "Sign-in", "Shared in Vietnam", company: name)
  tab.click("Save record")
  tab.click("Declaration")
  drawn = name.replace("  ", " ")
  expect shown_lines(tab) == ["Player ID | Sign-in | A company named “{drawn}” | Everyone"]
  tab.click("Tiếng Việt")
  expect shown_lines(tab)
    == ["Mã người chơi | Đăng nhập | Công ty có tên “{drawn}” | Mọi người chơi"]
}

test "a name is introduced as a company's if it has Not shared anywhere in it, in that order" {
  tab = open_tab("/")
  add_game(tab, "Kites")
  start_record(tab, "Our own code", "The game itself")
  fill_line(tab, "Ad activity", "Advertising", "Shared in Vietnam", company: "Knot Shared Ltd")
  for company in ["Shared Notes Ltd", "Vietnam Outside Ltd"] {
    add_line(tab, "Ad activity", "Advertising", "Shared in Vietnam", company: company)
  }

  for step in ["Save record", "Declaration"] { tab.click(step) }
  expect shown_lines(tab) == [
    "Ad activity | Advertising | A company named “Knot Shared Ltd” | Everyone",
    "Ad activity | Advertising | Shared Notes Ltd | Everyone",
    "Ad activity | Advertising | Vietnam Outside Ltd | Everyone",
  ]
}
