// Turns a form that may be half filled into a record, or says what's wrong with it.
import unicode
import ./country { country_problem, is_in_wrong_country, says_abroad }
import ./practice { Kind, Partner, Practice, Purpose }
import ./setup { Precedent, Record }
import ./typed

pub table Sharing | label: Str {
  kept            | "Not shared"
  at_home         | "Shared in Vietnam"
  abroad          | "Shared abroad"
}

pub data Form { source: Text, lines: List<Line>, collects_nothing: Bool = false }

// No choice has a default, since a default would be a guess that ends up in a declaration.
pub data Line {
  kind: Kind? = none,
  purpose: Purpose? = none,
  sharing: Sharing? = none,
  company: Text = "",
}

pub type Refusal =
  | source
  | lines
  | filled(line_number: Int)
  | choice(line_number: Int)
  | company(line_number: Int)
  | marked(line_number: Int)
  | country(line_number: Int, known: Partner)

// Of another version's record it takes only the lines, so that someone has to vouch for them anew.
pub fn Form.of(record: Record?, precedent: Precedent?) -> Form {
  if record is some(saved) {
    lines = saved.practices.map(Line.of)
    return Form { source: saved.source, lines, collects_nothing: saved.collects_nothing }
  }

  old_lines = precedent?.practices.map(Line.of) else []
  Form { source: "", lines: if old_lines.is_empty() { [Line {}] } else { old_lines } }
}

fn Line.of(practice: Practice) -> Line {
  sharing: Sharing = match practice.partner {
    none => :kept
    some(partner) => if partner.is_abroad { :abroad } else { :at_home }
  }

  company = practice.partner?.name else ""
  Line { kind: practice.kind, purpose: practice.purpose, sharing, company }
}

fn Line.is_empty(self) -> Bool {
  @kind is none and @purpose is none and @sharing is none and typed.is_blank(@company)
}

// The practice has each choice that was made on the line.
pub spec fn Line.says(self, practice: Practice) -> Bool {
  @kind == practice.kind and @purpose == practice.purpose and match practice.partner {
    none => @sharing == Sharing.kept
    some(partner) => partner.name == unicode.trim(@company)
      and @sharing == if partner.is_abroad { Sharing.abroad } else { Sharing.at_home }
  }
}

fn Line.practice(self, line_number: Int) -> Practice {
  claim if succeeds { @says(result) }

  (some(kind), some(purpose), some(sharing)) =
    (@kind, @purpose, @sharing) else fail Refusal.choice(line_number)
  if sharing == :kept { return Practice { kind, purpose, partner: none } }

  name = unicode.trim(@company)
  if typed.is_blank(name) { fail Refusal.company(line_number) }
  practice = Practice { kind, purpose, partner: Partner { name, is_abroad: sharing == :abroad } }
  match country_problem(practice) {
    some(:catalog_has(known)) => fail Refusal.country(line_number, known)
    some(:name_says_abroad) => fail Refusal.marked(line_number)

    // Such a company is in the right country, but its row would say so twice.
    none if sharing == :abroad and says_abroad(name) => fail Refusal.marked(line_number)
    none => practice
  }
}

pub fn Form.read(self) -> Record {
  // No line that was typed is dropped from the record, and none is made up.
  claim if succeeds {
    every line in @lines {
      (@collects_nothing and line.is_empty())
        or any practice in result.practices { line.says(practice) }
    }
  }

  claim if succeeds {
    every practice in result.practices {
      any line in @lines { line.says(practice) }
    }
  }

  claim if succeeds {
    every practice in result.practices { not is_in_wrong_country(practice) }
  }

  // Only the choice of sharing says where a company is, and never its name.
  claim if succeeds {
    every practice in result.practices {
      if practice.partner is some(company) { not says_abroad(company.name) }
    }
  }

  // A record says that it collects nothing only if that was chosen, with a source and no choices.
  claim if succeeds { result.collects_nothing == @collects_nothing }
  claim if succeeds { not typed.is_blank(result.source) }
  claim if succeeds and @collects_nothing {
    every line in @lines {
      line.kind is none and line.purpose is none and line.sharing is none
    }
  }

  source = unicode.trim(@source)
  if typed.is_blank(source) { fail Refusal.source }

  match (@lines.find_where(it => not it.is_empty()), @collects_nothing) {
    (none, true) => return Record { source, practices: [], collects_nothing: true }
    (none, false) => fail Refusal.lines
    (some(index), true) => fail Refusal.filled(index + 1)
    (some(_), false) => {}
  }

  var practices = List<Practice>()
  for index, line in @lines {
    practice = line.practice(index + 1)
    if not practices.has(practice) { practices.push(practice) }
  }

  Record { source, practices }
}
