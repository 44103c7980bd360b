import ./rules/added { Edits }
import ./rules/audience { Age, Audience }
import ./rules/component { AddedFeature, Feature }
import ./rules/flows { derive }
import ./rules/game { Game }
import ./rules/questions { all_questions }
import ./rules/setup { Record, Status }
import ./testing/sample_games { pho_run }

const retargeting = AddedFeature { component: 1, option: 1 }

type Part = own_code | gio_ads | retargeting | ca_chep | cloud_saves

table feature_of(part: Part) -> Feature {
  :own_code    => :catalog(:own_code)
  :gio_ads     => :added(AddedFeature { component: 1 })
  :retargeting => :added(retargeting)
  :ca_chep     => :catalog(:ca_chep)
  :cloud_saves => :catalog(:khach_cloud_saves)
}

type Step =
  | update(is_new: Bool)
  | forget(Part)
  | record(Part, like: Part?)
  | set_status(Part, Status)
  | switch(Part, Age, is_on: Bool)
  | delete_option

// Cá Chép Video collects the same kinds as Gió Ads, and cloud saves have the own code's very line.
fn crowded_game() -> Game {
  var game = pho_run()
  game.draft.setup.set_status(:catalog(:ca_chep), :on)
  game.draft.setup.set_status(:catalog(:khach), :on)
  game.draft.setup.switch(feature_of(:cloud_saves), Audience.all, true)
  for question in [Question.collects(:player_id), :collects(:device_id)] {
    expect game.draft.answer(question, true)
  }

  expect game.finish(copy game.releases[0].date)
  game
}

fn apply(edit setup: Setup, step: Step, released: Setup) {
  match step {
    :update(is_new) =>
      _ = setup.revise_component(1, Edits { version: if is_new { "4.2" } else { "4.1" } })
    :forget(part) => if setup.has(feature_of(part)) { setup.set_record(feature_of(part), none) }
    :record(part, like) => if setup.has(feature_of(part)) {
      practices = like.map(it => released.practices(feature_of(it))) else []
      record = Record { source: "A test", practices, collects_nothing: like is none }
      setup.set_record(feature_of(part), record)
    }
    :set_status(part, status) => setup.set_status(feature_of(part).component(), status)
    :switch(part, age, is_on) => setup.switch(feature_of(part), age.audiences(), is_on)
    :delete_option => _ = setup.delete_added(retargeting)
  }
}

// It goes by the words of the rule, and not by the list of what blocks finishing.
fn is_open_question(feature: Feature, setup: Setup) -> Bool {
  if not setup.has(feature) or setup.is_known(feature) { return false }
  component = feature.component()
  (setup.status(component) != :absent and not setup.is_known(component.core()))
    or not setup.reach(feature).is_empty()
}

fn under(groups: [Group], heading: Str) -> List<Entry> {
  groups.filter(it => it.heading == heading).flat_map(it => it.entries)
}

test "whatever is done to a draft, its changes never say that what's in doubt has stopped" (
  steps: List<Step>,
) {
  release = crowded_game().releases[1]
  names = Names(release.setup)
  var setup = copy release.setup
  for step in steps {
    apply(edit setup, step, release.setup)
    groups = since(release, setup, derive(setup))
    doubts = release.flows.filter(it => is_open_question(it.feature, setup))
    expect (groups.first()?.heading == "Not known yet") == not doubts.is_empty()
    expect under(groups, "Not known yet").map(it => (it.text, it.note)) == doubts.map(
      it => (
        english.usage(it.practice),
        "{english.players(it.audiences)} · {names.in_full(it.feature)}",
      )
    )

    lost = under(groups, "Collected differently").filter(it => it.mark == :removed)
    for doubt in doubts {
      (kind, component) = (doubt.practice.kind.label, names.of(doubt.feature.component()))
      expect not lost.any(it => it.text == english.usage(doubt.practice))
      expect not under(groups, "No longer collected").any(it => it.text.starts_with(kind))
      expect not under(groups, "Still declared")
        .any(it => it.text == kind and it.note.cut(',').0.contains(component))

      made_true = all_questions().filter(it => it.true_answer([doubt])).map(english.ask)
      expect not under(groups, "Answers to change in the store").any(it => made_true.has(it.text))
    }
  }
}

test "a line that two features had isn't lost while one of them is in doubt" {
  release = crowded_game().releases[1]
  var setup = copy release.setup
  setup.set_record(feature_of(:own_code), none)
  setup.switch(feature_of(:cloud_saves), Audience.all, false)
  expect since(release, setup, derive(setup)).map(it => it.heading)
    == ["Not known yet", "Components and options"]
}

test "an unknown option that's off is in doubt only while its component is unknown" {
  release = pho_run().releases[0]
  var setup = copy release.setup
  expect setup.revise_component(1, Edits { version: "4.2" }) is none
  setup.switch(feature_of(:retargeting), Audience.all, false)
  expect under(since(release, setup, derive(setup)), "Not known yet").size == 2

  apply(edit setup, :record(:gio_ads, like: Part.gio_ads), release.setup)
  expect since(release, setup, derive(setup)).map(it => it.heading)
    == ["No longer collected", "Answers to change in the store", "Components and options"]
}
