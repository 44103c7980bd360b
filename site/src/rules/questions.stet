// The sample store's questionnaire. Each question asks whether something happens to any player.
import json { Json }
import ./audience { Audience }
import ./component { Feature }
import ./flows { Flow, traces }
import ./practice { Kind, Practice }

pub type Question =
  | collects(Kind)
  | shares(Kind)
  | collects_from_children
  | targets_minors
  | targets_europe
  | leaves_vietnam

pub Question is Json

pub const audience_questions: List<Question> = [
  :collects_from_children, :targets_minors, :targets_europe, :leaves_vietnam,
]

pub fn all_questions() -> List<Question> {
  claim every question: Question { result.has(question) }

  Kind.all.map(kind => Question.collects(kind))
    + Kind.all.map(kind => Question.shares(kind))
    + audience_questions
}

// Whether doing this to this audience makes the true answer Yes.
pub fn Question.covers(self, practice: Practice, audience: Audience) -> Bool {
  claim every kind: Kind {
    if self == :collects(kind) { result == (kind == practice.kind) }
  }

  claim every kind: Kind {
    if self == :shares(kind) {
      result == (kind == practice.kind and practice.partner is not none)
    }
  }

  // These name each audience, so they also check the columns of the table that the code reads.
  spec is_child = audience is :vn_child | :eu_child | :us_child | :other_child
  spec is_teen = audience is :vn_teen | :eu_teen | :us_teen | :other_teen
  spec is_in_europe = audience is :eu_child | :eu_teen | :eu_adult
  spec is_in_vietnam = audience is :vn_child | :vn_teen | :vn_adult
  spec is_targeted = practice.purpose is :targeting
  spec goes_abroad = practice.partner is some(company) and company.is_abroad
  claim if self == :collects_from_children { result == is_child }
  claim if self == :targets_minors { result == (is_targeted and (is_child or is_teen)) }
  claim if self == :targets_europe { result == (is_targeted and is_in_europe) }
  claim if self == :leaves_vietnam { result == (goes_abroad and is_in_vietnam) }

  match self {
    :collects(kind) => practice.kind == kind
    :shares(kind) => practice.kind == kind and practice.partner is not none
    :collects_from_children => audience.age == :child
    :targets_minors => practice.purpose == :targeting and audience.age != :adult
    :targets_europe => practice.purpose == :targeting and audience.region == :europe
    :leaves_vietnam => audience.region == :vietnam and (practice.partner?.is_abroad else false)
  }
}

pub fn Question.true_answer(self, flows: [Flow]) -> Bool {
  flows.any(flow => flow.audiences.any(audience => @covers(flow.practice, audience)))
}

// The flows that make the true answer Yes, each cut down to the audiences that were asked about.
pub fn Question.evidence(self, flows: [Flow]) -> List<Flow> {
  claim every feature: Feature, practice: Practice, audience: Audience {
    traces(result, feature, practice, audience)
      == (traces(flows, feature, practice, audience) and @covers(practice, audience))
  }

  narrowed = flows.map(flow => Flow {
    ..flow,
    audiences: flow.audiences.filter(audience => @covers(flow.practice, audience)),
  })

  narrowed.filter(flow => not flow.audiences.is_empty())
}

// The features that make the true answer Yes, each of them once.
pub fn Question.features_behind(self, flows: [Flow]) -> List<Feature> {
  claim every feature: Feature {
    result.has(feature) == any flow in flows { flow.feature == feature and @true_answer([flow]) }
  }

  Set.of(flows.filter(flow => @true_answer([flow])).map(flow => flow.feature)).keys()
}
