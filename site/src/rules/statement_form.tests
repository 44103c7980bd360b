import ../helpers { Disguise }

expect read_statement("An email", []) fails :lines

test "a statement that's opened and saved again is unchanged" (kind: Kind, is_abroad: Bool?) {
  partner = is_abroad.map(it => Partner { name: "Fog Ltd", is_abroad: it })
  practice = Practice { kind, purpose: :analytics, partner }
  expect read_statement("An email", [Line.of(practice), Line.of(practice)]).practices == [practice]
}

test "a company needs a name that can be seen" {
  line = Line { kind: :email, purpose: :accounts, sharing: :at_home, company: "\u{200b}" }
  expect read_statement("An email", [line]) fails :company(1)
}

test "a source or a company is missing exactly when it reads as nothing" (disguise: Disguise) {
  (blank, name) = (disguise.over(""), disguise.over("Fog Ltd"))
  line = Line { kind: :email, purpose: :accounts, sharing: :abroad, company: name }
  expect read_statement(name, [line]).practices.size == 1
  expect read_statement(blank, [line]) fails :source
  expect read_statement(name, [Line { ..line, company: blank }]) fails :company(1)
}
