import ../testing/disguises { Disguise }

fn read_record(source: Str, lines: [Line], collects_nothing: Bool = false) -> Record {
  Form { source, lines, collects_nothing }.read()
}

expect read_record("An email", []) fails :lines

test "a record that's opened and saved again is unchanged" (kind: Kind, is_abroad: Bool?) {
  partner = is_abroad.map(it => Partner { name: "Fog Ltd", is_abroad: it })
  practice = Practice { kind, purpose: :analytics, partner }
  expect read_record("An email", [Line.of(practice), Line.of(practice)]).practices == [practice]
}

test "a company needs a name that can be seen" {
  line = Line { kind: :email, purpose: :accounts, sharing: :at_home, company: "\u{200b}" }
  expect read_record("An email", [line]) fails :company(1)
}

test "a source or a company is missing exactly when it reads as nothing" (disguise: Disguise) {
  (blank, name) = (disguise.over(""), disguise.over("Fog Ltd"))
  line = Line { kind: :email, purpose: :accounts, sharing: :abroad, company: name }
  expect read_record(name, [line]).practices.size == 1
  expect read_record(blank, [line]) fails :source
  expect read_record(name, [Line { ..line, company: blank }]) fails :company(1)
}

const companies_abroad: List<Text> = [
  "Carp Networks", "Floating Market", "Paper Kite Data", "Needle North",
]

const companies_at_home: List<Text> = ["Sen Media", "Tre Labs", "Bồ Câu SMS", "Bạn Bè Social"]

fn sharing_with(company: Str, is_abroad: Bool) -> Line {
  sharing: Sharing = if is_abroad { :abroad } else { :at_home }
  Line { kind: :email, purpose: :accounts, sharing, company }
}

test "a catalog company is known by how its name reads, in any case" (disguise: Disguise) {
  for name in companies_abroad + companies_at_home {
    is_abroad = companies_abroad.has(name)
    for spelled in [name, unicode.upper(name), unicode.lower(name)] {
      company = disguise.over(spelled)
      (right, wrong) = (sharing_with(company, is_abroad), sharing_with(company, not is_abroad))
      expect read_record("An email", [right]).practices.size == 1
      expect read_record("An email", [right, wrong]) fails Refusal.country(2, Partner {
        name,
        is_abroad,
      })
    }
  }
}

test "a catalog company is known with its accents left out, or with others" {
  line = sharing_with(each("ban be social", "Bán Bê Social", "Tré Labs", "Tre \u{301} Labs"), true)
  expect read_record("An email", [line]) fails :country(1, _)
}

test "the words that mark a company abroad are refused in a name, however they're typed" (
  disguise: Disguise,
  is_abroad: Bool,
) {
  name =
    each("outside Vietnam", "Fog Ltd (Ngoài Việt Nam)", "NGOAI VIET NAM Fog", "Fog/OUTSIDE VIETNAM")
  lines = [sharing_with("Fog Ltd", is_abroad), sharing_with(disguise.over(name), is_abroad)]
  expect read_record("An email", lines) fails :marked(2)
}

test "a line that isn't shared is saved, whatever was left in its hidden company field" {
  line = Line { ..sharing_with("Fog Ltd (outside Vietnam)", false), sharing: :kept }
  expect read_record("An email", [line]).practices.map(it => it.partner) == [none]
}

test "only a whole name is a catalog company's" (is_abroad: Bool) {
  name = each("Carp", "Carp Networks Ltd", "CarpNetworks", "Sen", "Sen Media Asia", "Đèn Lồng")
  saved = read_record("An email", [sharing_with(name, is_abroad)])
  expect saved.practices.map(it => it.partner) == [some(Partner { name, is_abroad })]
}

test "collecting nothing is refused beside a line that has anything filled in" {
  line = each(
    Line { kind: :crashes },
    Line { purpose: :analytics },
    Line { sharing: :kept },
    Line { company: "Fog Ltd" },
    sharing_with("Fog Ltd", true),
  )
  expect read_record("An email", [Line {}, line], collects_nothing: true) fails :filled(2)
}

test "a form with nothing on its lines is a record only if it says so, and how we know" {
  lines = List.filled(each(0, 1, 3), Line {})
  expect read_record("An email", lines) fails :lines
  expect read_record(" ", lines, collects_nothing: true) fails :source
  expect read_record("An email", lines, collects_nothing: true)
    == Record { source: "An email", practices: [], collects_nothing: true }
}
