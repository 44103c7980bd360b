import unicode
import ./rules/game { Game }
import ./rules/setup { Record }
import ./testing/disguises { Disguise }
import ./testing/sample_games { date }

test "a name that reads as Not shared is introduced as a company's, however it's typed" (
  disguise: Disguise,
) {
  name = disguise.over(each("Not shared", "Không chia sẻ"))
  company = Partner { name, is_abroad: false }
  expect recipient(company, :en) == "A company named “{name}”"
  expect recipient(company, :vi) == "Công ty có tên “{name}”"
}

table Remark | words: Str              | says_abroad: Bool {
  nothing    | ""                      | false
  english    | "(outside Vietnam)"     | true
  vietnamese | "(ngoài Việt Nam)"      | true
  plain      | "ngoai Viet Nam"        | true
  at_home    | "(Vietnam)"             | false
  apart      | "Outside Games Vietnam" | false
}

// The record is put straight in the game, as a backup or another game's offer can do.
test "a new release's row reads as abroad exactly when its answer says so" (
  remark: Remark,
  disguise: Disguise,
  is_shouted: Bool,
  is_abroad: Bool,
) {
  spelled = "{each("Fog Ltd", "Carp Networks Ltd", "Not shared")} {remark.words}"
  name = disguise.over(if is_shouted { unicode.upper(spelled) } else { spelled })
  practice = Practice { kind: :email, purpose: :accounts, partner: Partner { name, is_abroad } }
  var game = Game("Kites")
  game.draft.setup.set_status(:catalog(:own_code), :on)
  game.draft.setup.set_record(:catalog(:own_code), Record { source: "Ours", practices: [practice] })

  game.draft.answer_the_rest()
  day = date("2027-01-08")
  expect game.finish(day) == (is_abroad or not remark.says_abroad)

  for release in game.releases {
    subject = Subject { game: "Kites", version: "1.0", stage: :declared(day), flows: release.flows }
    for language in Language.all {
      cell = typed.name_key(Document.of(subject, language).rows[0].partner)
      is_marked = cell.contains("outside vietnam") or cell.contains("ngoai viet nam")
      expect release.answers.get(:leaves_vietnam) == is_marked
    }
  }
}
