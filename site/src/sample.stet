// The game that a first visit shows. Its next release has a few mistakes to find.
import time
import ./rules/audience { Age }
import ./rules/game { Game }

pub fn sample_game() -> Game {
  var game = Game("Bánh Mì Dash")
  game.draft.version = "1.3"
  game.draft.setup.set_status(:sen, :on)
  game.draft.setup.switch(:sen, Age.child.audiences(), false)
  game.draft.setup.set_status(:tre, :on)
  declare(edit game, "2026-10-15")

  game.draft.setup.switch(:sen_personalized, [:vn_adult, :us_adult, :other_adult], true)
  game.draft.setup.set_status(:ca_chep, :on)
  game.draft.setup.switch(:ca_chep, Age.child.audiences(), false)
  game.draft.setup.set_status(:dom_dom, :on)
  declare(edit game, "2026-12-03")

  game.draft.setup.set_status(:ca_chep, :off)
  game.draft.setup.set_status(:cho_noi, :on)
  game.draft.setup.switch(:cho_noi, Age.child.audiences(), false)
  game.draft.setup.switch(:cho_noi_nearby, [:vn_teen, :vn_adult], true)
  game.draft.setup.set_status(:cong_lang, :on)
  game.draft.setup.set_status(:suong_mu, :on)
  game
}

fn declare(edit game: Game, date: Str) {
  for finding in game.draft.findings() {
    _ = game.draft.answer(finding.question, not finding.evidence.is_empty())
  }

  day = time.Date.parse(date) else panic("the sample has a bad date")
  if not game.finish(day) { panic("the sample can't be declared") }
}
