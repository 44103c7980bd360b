// The game that a first visit shows. Its next release has a few mistakes to find.
import time
import ./rules/audience { Age }
import ./rules/game { Game }

pub fn sample_game() -> Game {
  var game = Game("Bánh Mì Dash")
  game.draft.version = "1.3"
  game.draft.setup.set_status(:catalog(:sen), :on)
  game.draft.setup.switch(:catalog(:sen), Age.child.audiences(), false)
  game.draft.setup.set_status(:catalog(:tre), :on)
  declare(edit game, "2026-10-15")

  game.draft.setup.switch(:catalog(:sen_personalized), [:vn_adult, :us_adult, :other_adult], true)
  game.draft.setup.set_status(:catalog(:ca_chep), :on)
  game.draft.setup.switch(:catalog(:ca_chep), Age.child.audiences(), false)
  game.draft.setup.set_status(:catalog(:dom_dom), :on)
  declare(edit game, "2026-12-03")

  game.draft.setup.set_status(:catalog(:ca_chep), :off)
  game.draft.setup.set_status(:catalog(:cho_noi), :on)
  game.draft.setup.switch(:catalog(:cho_noi), Age.child.audiences(), false)
  game.draft.setup.switch(:catalog(:cho_noi_nearby), [:vn_teen, :vn_adult], true)
  game.draft.setup.set_status(:catalog(:cong_lang), :on)
  game.draft.setup.set_status(:catalog(:suong_mu), :on)
  game
}

fn declare(edit game: Game, date: Str) {
  for finding in game.findings() {
    _ = game.draft.answer(finding.question, not finding.evidence.is_empty())
  }

  day = time.Date.parse(date) else panic("the sample has a bad date")
  if not game.finish(day) { panic("the sample can't be declared") }
}
