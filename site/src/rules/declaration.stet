// The lines of a declaration, which speak for the whole game and name no component.
import ./audience { Audience }
import ./flows { Flow }
import ./practice { Kind, Practice, Purpose }
import ./same_line { Reading, Required, reads_as, requires }

// A line of the declaration: a practice, with the players for whom it's true of the whole game.
pub data Disclosure { practice: Practice, audiences: List<Audience> }

pub spec fn discloses(lines: [Disclosure], practice: Practice, audience: Audience) -> Bool {
  any line in lines {
    reads_as(line.practice, practice) and line.audiences.has(audience)
  }
}

// Some line tells these players that this data is collected for this purpose. If the practice
// shares it, that line names the company.
pub spec fn tells_of(lines: [Disclosure], practice: Practice, audience: Audience) -> Bool {
  any told: Practice {
    discloses(lines, told, audience)
      and is_same_use(told, practice)
      and (practice.partner is none or told.partner == practice.partner)
  }
}

pub spec fn is_same_use(one: Practice, other: Practice) -> Bool {
  one.kind == other.kind and one.purpose == other.purpose
}

pub fn disclosures(flows: [Flow]) -> List<Disclosure> {
  // A company is named to just the players whose data it gets.
  claim every shared: Practice, audience: Audience {
    if shared.partner is not none {
      discloses(result, shared, audience) == requires(flows, shared, audience)
    }
  }

  // "Not shared" covers just the players from whom the data is collected for that purpose, and for
  // whom nothing shares it for that purpose.
  claim every kept: Practice, audience: Audience {
    is_collected = any flow in flows {
      is_same_use(flow.practice, kept) and flow.audiences.has(audience)
    }

    is_never_shared = every other: Practice {
      if is_same_use(other, kept) and requires(flows, other, audience) { other.partner is none }
    }

    if kept.partner is none {
      discloses(result, kept, audience) == (is_collected and is_never_shared)
    }
  }

  // Sharing is all that can keep a practice out of the declaration.
  claim every practice: Practice, audience: Audience {
    discloses(result, practice, audience)
      == (requires(flows, practice, audience) and not is_overruled(flows, practice, audience))
  }

  claim every line in result { not line.audiences.is_empty() }

  // No line is declared twice, however its company was typed.
  claim has_each_line_once(result)

  // A company is named just as some record names it.
  claim every line in result {
    any flow in flows { flow.practice == line.practice }
  }

  lines = all_lines(flows)
  prove every flow in flows {
    every audience in flow.audiences { requires(flows, flow.practice, audience) }
  }

  lines.filter(line => not line.audiences.is_empty())
}

spec fn has_each_line_once(lines: [Disclosure]) -> Bool {
  every later in 0..lines.size {
    every earlier in 0..later { not reads_as(lines[earlier].practice, lines[later].practice) }
  }
}

// A "Not shared" among them may cover nobody.
fn all_lines(flows: [Flow]) -> List<Disclosure> {
  claim every practice: Practice, audience: Audience {
    discloses(result, practice, audience)
      == (requires(flows, practice, audience) and not is_overruled(flows, practice, audience))
  }

  claim has_each_line_once(result)
  claim every line in result {
    any flow in flows { flow.practice == line.practice }
  }

  required = Required(flows)
  lines = practices_in(flows).map(practice => line_for(practice, flows, required))
  prove every flow in flows {
    any line in lines { reads_as(line.practice, flow.practice) }
  }

  lines
}

fn line_for(practice: Practice, flows: [Flow], required: Required) -> Disclosure {
  claim result.practice == practice
  claim every audience: Audience {
    result.audiences.has(audience)
      == (required.covers(practice, audience) and not is_overruled(flows, practice, audience))
  }

  players = required.players(practice)
  Disclosure { practice, audiences: players.filter(it => not is_overruled(flows, practice, it)) }
}

// A practice with no partner speaks for one feature, but "Not shared" speaks for the whole game.
pub fn is_overruled(flows: [Flow], practice: Practice, audience: Audience) -> Bool {
  practice.partner is none and shares(flows, practice.kind, practice.purpose, audience)
}

fn shares(flows: [Flow], kind: Kind, purpose: Purpose, audience: Audience) -> Bool {
  flows.any(flow => {
    is_that_use = flow.practice.kind == kind and flow.practice.purpose == purpose
    is_that_use and flow.practice.partner is not none and flow.audiences.has(audience)
  })
}

// Each of them once, as its first flow spells it.
fn practices_in(flows: [Flow]) -> List<Practice> {
  claim every flow in flows {
    any practice in result { reads_as(practice, flow.practice) }
  }

  claim every practice in result {
    any flow in flows { flow.practice == practice }
  }

  claim every later in 0..result.size {
    every earlier in 0..later { not reads_as(result[earlier], result[later]) }
  }

  var firsts = List<Reading>()
  sorted = flows.sorted_by(it => (Int(it.practice.kind), Int(it.practice.purpose)))
  for at, flow in sorted {
    invariant every done in sorted[..at] {
      any first in firsts { reads_as(first.practice, done.practice) }
    }

    invariant every first in firsts {
      any origin in flows { origin.practice == first.practice }
    }

    invariant every later in 0..firsts.size {
      every earlier in 0..later {
        not reads_as(firsts[earlier].practice, firsts[later].practice)
      }
    }

    reading = Reading(flow.practice)
    if not firsts.any(it => it.matches(reading)) { firsts.push(reading) }
  }

  firsts.map(it => it.practice)
}
