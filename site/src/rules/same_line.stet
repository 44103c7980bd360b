// When two practices are the same line to a reader, and which lines some flows require.
import ./audience { Audience }
import ./component { Feature }
import ./flows { Flow, traces }
import ./practice { Partner, Practice }
import ./typed

// A reader takes them for one: the same data and purpose, and no company, or companies in the same
// country whose names read the same.
pub spec fn reads_as(one: Practice, other: Practice) -> Bool {
  one.kind == other.kind
    and one.purpose == other.purpose
    and one.partner?.is_abroad == other.partner?.is_abroad
    and company_as_read(one) == company_as_read(other)
}

spec fn company_as_read(practice: Practice) -> Text? {
  company = try practice.partner
  typed.as_read(company.name)
}

// Two practices are the same line exactly when their keys are equal, as `Reading.matches` claims.
// The declaration, the changes and the map all go by this. A record keeps the name that was typed.
pub fn line_key(practice: Practice) -> Practice {
  claim is_key_of(result, practice)

  partner = practice.partner.map(it => Partner { ..it, name: typed.as_read(it.name) })
  Practice { ..practice, partner }
}

pub spec fn is_key_of(key: Practice, practice: Practice) -> Bool {
  key.kind == practice.kind
    and key.purpose == practice.purpose
    and key.partner?.is_abroad == practice.partner?.is_abroad
    and key.partner?.name == company_as_read(practice)
}

// A practice with its key, which is too slow to work out at each comparison.
pub type Reading { pub readonly practice: Practice, line_key: Practice }
  claim is_key_of(@line_key, @practice)

pub fn Reading.new(practice: Practice) -> Reading {
  claim result.practice == practice

  Reading { practice, line_key: line_key(practice) }
}

pub fn Reading.matches(self, other: Reading) -> Bool {
  claim result == reads_as(@practice, other.practice)

  @line_key == other.line_key
}

// One record can have a line in two spellings, and a list shows just the first.
pub fn each_line_once(flows: [Flow]) -> List<Flow> {
  flows
    .group_by(flow => Flow { ..flow, practice: line_key(flow.practice) })
    .map((_, alike) => alike[0])
}

// Whether the declaration has to tell an audience of a practice, whichever component is behind it,
// and however its company was typed.
pub spec fn requires(flows: [Flow], practice: Practice, audience: Audience) -> Bool {
  any flow in flows {
    reads_as(flow.practice, practice) and flow.audiences.has(audience)
  }
}

// No proof needs this. It checks `requires` itself, which so many claims are stated in: a line is
// required whichever feature is behind it.
pub proof fn any_feature_can_require(flows: [Flow], practice: Practice, audience: Audience) {
  claim requires(flows, practice, audience) == has_a_source(flows, practice, audience)

  if flows.first_where(it => reads_as(it.practice, practice) and it.audiences.has(audience))
      is some(found) {
    prove traces(flows, found.feature, found.practice, audience)
  }
}

spec fn has_a_source(flows: [Flow], practice: Practice, audience: Audience) -> Bool {
  any feature: Feature, spelled: Practice {
    reads_as(spelled, practice) and traces(flows, feature, spelled, audience)
  }
}

// What some flows require, with each of their companies read just once.
pub type Required { lines: List<(Reading, List<Audience>)> }

pub fn Required.new(flows: [Flow]) -> Required {
  claim every practice: Practice, audience: Audience {
    result.covers(practice, audience) == requires(flows, practice, audience)
  }

  Required { lines: flows.map(flow => (Reading(flow.practice), flow.audiences)) }
}

pub spec fn Required.covers(self, practice: Practice, audience: Audience) -> Bool {
  any (reading, audiences) in @lines {
    reads_as(reading.practice, practice) and audiences.has(audience)
  }
}

pub fn Required.players(self, practice: Practice) -> List<Audience> {
  claim every audience: Audience { result.has(audience) == @covers(practice, audience) }

  wanted = Reading(practice)
  alike = @lines.filter(line => line.0.matches(wanted))
  Audience.all.filter(audience => alike.any(line => line.1.has(audience)))
}
