// A game: the releases that have been declared, oldest first, and the draft of the next.
import json { Json }
import time
import ./added { Edits, Problem }
import ./component { AddedFeature, Component, Feature }
import ./draft { Draft, Finding }
import ./flow_queries { components_in, doubts_in }
import ./flows { derive }
import ./questions { Question }
import ./release { Release, has_right_countries, is_all_known, is_ready, is_truthful }
import ./setup { RecordKey, Setup, differs_only_in_records }
import ./typed

pub type Game { pub name: Text, pub draft: Draft, pub readonly releases: List<Release> }
  // No version is declared twice.
  // allow(slow-guard): A browser's storage holds only some hundreds of releases.
  claim every later in 0..@releases.size {
    every earlier in 0..later { @releases[earlier].version != @releases[later].version }
  }

// A game is also read by itself, from storage and from a backup, so upgrades have to apply there.
pub Game is Json { is_saved = true }

// It starts with the components of `like`, which may be another game's.
pub fn Game.new(name: Str, like: Setup = Setup()) -> Game {
  // Nobody has looked at a new game's own code, whether or not that's listed yet.
  claim every feature: Feature {
    if feature.component() == :catalog(:own_code) { not result.draft.setup.is_known(feature) }
  }

  // Every other record is copied, and so are all the components and their settings.
  claim differs_only_in_records(like, result.draft.setup)
  claim every key: RecordKey {
    key.feature().component() == :catalog(:own_code)
      or result.draft.setup.records.get(key) == like.records.get(key)
  }

  claim result.name == name and result.draft.answers.is_empty() and result.releases.is_empty()

  var draft = Draft("1.0")
  draft.setup = like
  _ = draft.setup.replace_record(:catalog(:own_code), like.studio_record(:catalog(:own_code)), none)
  Game { name, draft, releases: [] }
}

// How the draft's answers stand.
pub fn Game.findings(self) -> List<Finding> {
  // The page advises a No to just the Yeses that nothing supports, and nothing in doubt made true.
  claim every finding in result {
    is_in_doubt = @releases.last() is some(latest) and any flow in latest.flows {
      @draft.setup.is_in_doubt(flow.feature)
        and any audience in flow.audiences { finding.question.covers(flow.practice, audience) }
    }

    is_bare_yes = @draft.answers.get(finding.question) == true
      and not finding.question.true_answer(derive(@draft.setup))
    (finding.verdict == :unsupported) == (is_bare_yes and not is_in_doubt)
      and (finding.verdict == :waiting) == (is_bare_yes and is_in_doubt)
  }

  // A Yes waits for just the features whose disclosures in doubt made it true.
  claim every finding in result {
    every feature: Feature {
      was_behind = @releases.last() is some(latest) and any flow in latest.flows {
        flow.feature == feature and finding.question.true_answer([flow])
      }

      finding.doubted.has(feature) == (was_behind and @draft.setup.is_in_doubt(feature))
    }
  }

  @draft.findings(doubts_in(@releases.last()?.flows else [], @draft.setup))
}

// Where a Yes that has lost its support came from.
pub fn Game.former_sources(self, question: Question) -> List<Component> {
  // It names just the components that made the answer true in this game's latest release.
  claim every component: Component {
    result.has(component)
      == (@releases.last() is some(latest) and any flow in latest.flows {
        flow.feature.component() == component and question.true_answer([flow])
      })
  }

  released = @releases.last() else return []
  components_in(released.flows.filter(flow => question.true_answer([flow])))
}

pub fn Game.revise_component(edit self, id: Int, edits: Edits) -> Problem? {
  claim differs_only_in_setup(old self, self)

  @draft.setup.revise_component(id, edits)
}

pub fn Game.delete_added(edit self, deleted: AddedFeature) -> Bool {
  claim differs_only_in_setup(old self, self)

  @draft.setup.delete_added(deleted)
}

// Its releases are as they were, and so are the draft's answers.
pub spec fn differs_only_in_setup(before: Game, after: Game) -> Bool {
  after.name == before.name
    and identical(after.releases, before.releases)
    and after.draft.version == before.draft.version
    and identical(after.draft.answers, before.draft.answers)
}

pub type VersionProblem = blank | taken

pub fn Game.version_problem(self) -> VersionProblem? {
  spec wanted = @draft.version.trim()
  claim (result == VersionProblem.blank) == typed.is_blank(wanted)
  claim (result is none)
    == (not typed.is_blank(wanted)
      and every release in @releases { typed.as_read(release.version) != typed.as_read(wanted) })

  // However text is read, no release gets an empty version, or another's.
  claim if result is none {
    not wanted.is_empty() and every release in @releases { release.version != wanted }
  }

  if typed.is_blank(@draft.version.trim()) { return :blank }
  version = typed.as_read(@draft.version.trim())
  if @releases.any(release => typed.as_read(release.version) == version) { return :taken }
  none
}

pub fn Game.can_finish(self) -> Bool {
  claim result
    == (@version_problem() is none
      and is_all_known(@draft.setup)
      and has_right_countries(@draft.setup)
      and is_truthful(@draft))

  @version_problem() is none and is_ready(@draft)
}

// The draft lives on as the start of the next release, where its answers are checked afresh.
pub fn Game.finish(edit self, date: time.Date) -> Bool {
  spec before = old self
  claim result
    == (before.version_problem() is none
      and is_all_known(before.draft.setup)
      and has_right_countries(before.draft.setup)
      and is_truthful(before.draft))
  claim if result { @releases.size == before.releases.size + 1 } else { identical(self, before) }
  claim @releases[..before.releases.size] == before.releases
  claim if result { @releases.last() == Release.of(@name, before.draft, date) }
  claim keeps_the_work(before, self)

  if @version_problem() is not none { return false }
  release = Release.of(@name, @draft, date) else return false
  @draft.version = next_version(release.version)
  @releases.push(release)
  true
}

// Takes back the latest declaration, so that its version can be declared again. It has to be the
// one that was shown, since another tab may have withdrawn that, or declared its version anew.
pub fn Game.withdraw(edit self, shown: Release) {
  spec before = old self
  spec is_latest = before.releases.last() == shown
  claim if is_latest {
    identical(@releases, before.releases[..before.releases.size - 1])
      and @draft.version == shown.version
  } else {
    identical(self, before)
  }

  claim keeps_the_work(before, self)

  // No declaration is lost but the one that was shown, and asking again finds nothing to take.
  claim every at, release in before.releases {
    release == shown or (at < @releases.size and identical(@releases[at], release))
  }

  claim if is_latest {
    every release in @releases { release.version != shown.version }
  }

  if @releases.last() != shown { return }
  @releases.pop()
  @draft.version = shown.version
}

// The game has the same name, and its draft the same components and answers.
pub spec fn keeps_the_work(before: Game, after: Game) -> Bool {
  after.name == before.name
    and identical(after.draft.setup, before.draft.setup)
    and identical(after.draft.answers, before.draft.answers)
}

// Suggests a version by counting up its last part. If that isn't a number, there's no suggestion.
fn next_version(version: Str) -> Text {
  (start, last) = match version.cut_last('.') {
    (before, some(after)) => ("{before}.", after)
    (_, none) => ("", version)
  }

  next = last.parse_digits(10)?.checked_add(1) else return ""
  "{start}{next.zero_pad(last.size)}"
}
