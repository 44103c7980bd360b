// When two practices are the same line to a reader, and which lines some flows require.
import ./audience { Audience }
import ./component { Feature }
import ./flows { Flow, traces }
import ./practice { Partner, Practice }

// A reader takes them for one: the same data and purpose, and no company, or companies in the same
// country whose names read the same.
pub spec fn reads_as(one: Practice, other: Practice) -> Bool {
  one.kind == other.kind
    and one.purpose == other.purpose
    and one.partner?.is_abroad == other.partner?.is_abroad
    and one.company_as_read() == other.company_as_read()
}

// A practice whose company has been read, which is too slow to do at each comparison.
pub type Reading { pub readonly practice: Practice, company: Partner? }
  claim @company == @practice.company_as_read()

pub fn Reading.new(practice: Practice) -> Reading {
  claim result.practice == practice

  Reading { practice, company: practice.company_as_read() }
}

pub fn Reading.matches(self, other: Reading) -> Bool {
  claim result == reads_as(@practice, other.practice)

  @practice.kind == other.practice.kind
    and @practice.purpose == other.practice.purpose
    and @practice.partner?.is_abroad == other.practice.partner?.is_abroad
    and @company == other.company
}

// One record can have a line in two spellings, and a list shows just the first.
pub fn without_repeats(flows: [Flow]) -> List<Flow> {
  flows
    .group_by(flow => Flow {
      ..flow,
      practice: Practice { ..flow.practice, partner: flow.practice.company_as_read() },
    })
    .map((_, alike) => alike[0])
}

// Whether the declaration has to tell an audience of a practice, whichever component is behind it,
// and however its company was typed.
pub spec fn requires(flows: [Flow], practice: Practice, audience: Audience) -> Bool {
  any flow in flows {
    reads_as(flow.practice, practice) and flow.audiences.has(audience)
  }
}

pub proof fn any_feature_can_require(flows: [Flow], practice: Practice, audience: Audience) {
  claim requires(flows, practice, audience) == has_a_source(flows, practice, audience)

  if flows.first_where(it => reads_as(it.practice, practice) and it.audiences.has(audience))
      is some(found) {
    prove traces(flows, found.feature, found.practice, audience)
  }
}

spec fn has_a_source(flows: [Flow], practice: Practice, audience: Audience) -> Bool {
  any feature: Feature, spelled: Practice {
    reads_as(spelled, practice) and traces(flows, feature, spelled, audience)
  }
}

// What some flows require, with each of their companies read just once.
pub type Required { lines: List<(Reading, List<Audience>)> }

pub fn Required.new(flows: [Flow]) -> Required {
  claim every practice: Practice, audience: Audience {
    result.covers(practice, audience) == requires(flows, practice, audience)
  }

  Required { lines: flows.map(flow => (Reading(flow.practice), flow.audiences)) }
}

pub spec fn Required.covers(self, practice: Practice, audience: Audience) -> Bool {
  any (reading, audiences) in @lines {
    reads_as(reading.practice, practice) and audiences.has(audience)
  }
}

pub fn Required.players(self, practice: Practice) -> List<Audience> {
  claim every audience: Audience { result.has(audience) == @covers(practice, audience) }

  wanted = Reading(practice)
  alike = @lines.filter(line => line.0.matches(wanted))
  Audience.all.filter(audience => alike.any(line => line.1.has(audience)))
}
