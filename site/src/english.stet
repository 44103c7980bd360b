// Puts audiences, practices and questions into words.
import ./rules/audience { Age, Audience, Region, bands }
import ./rules/component { Component }
import ./rules/names { Names }
import ./rules/practice { Partner, Practice }
import ./rules/questions { Question }

pub fn list(items: [Text], conjunction: Str = "and") -> Text {
  if items.size < 2 { return items.join("") }
  last = items.size - 1
  "{items[..last].join(", ")} {conjunction} {items[last]}"
}

// Only the first letter changes, so that "Advertising ID" keeps its "ID".
pub fn mid_sentence(label: Str) -> Text {
  first = label.first_bytes(1)
  first.lower_ascii() + label[first.size..]
}

pub fn capitalized(text: Str) -> Text {
  first = text.first_bytes(1)
  first.upper_ascii() + text[first.size..]
}

table place(region: Region) -> Str {
  :vietnam   => "Vietnam"
  :europe    => "Europe"
  :usa       => "the USA"
  :elsewhere => "other regions"
}

fn places(regions: [Region]) -> Text {
  match Region.all.filter(it => not regions.has(it)) {
    [] => "everywhere"
    [missing] if missing != :elsewhere => "outside {place(missing)}"
    else => "in {list(regions.map(it => "{place(it)}"))}"
  }
}

fn age_groups(ages: [Age]) -> Text {
  if ages.size == Age.all.size { return "all ages" }
  list(ages.map(age => mid_sentence(age.label)))
}

pub fn players(audiences: [Audience]) -> Text {
  if audiences.is_empty() { return "Nobody" }
  if Audience.all.all(it => audiences.has(it)) { return "Everyone" }
  capitalized(
    bands(audiences).map(band => "{age_groups(band.ages)} {places(band.regions)}").join("; ")
  )
}

pub fn for_players(audiences: [Audience]) -> Text { "for {mid_sentence(players(audiences))}" }

pub fn components(all: [Component], names: Names) -> Text { list(all.map(it => names.of(it))) }

pub fn company(partner: Partner) -> Text {
  claim result == if partner.is_abroad { partner.name + " (outside Vietnam)" } else { partner.name }

  "{partner.name}{if partner.is_abroad { " (outside Vietnam)" } else { "" }}"
}

pub fn country(partner: Partner) -> Str {
  if partner.is_abroad { "outside Vietnam" } else { "in Vietnam" }
}

pub fn usage(practice: Practice) -> Text {
  sharing = practice.partner.map(it => "shared with {company(it)}") else "not shared"
  "{practice.kind.label} for {mid_sentence(practice.purpose.label)}, {sharing}"
}

// What a feature is recorded as doing, a line at a time. An unknown one has no lines.
pub fn behavior(practices: [Practice], collects_nothing: Bool) -> List<Text> {
  if collects_nothing { ["It collects nothing"] } else { practices.map(usage) }
}

pub fn ask(question: Question) -> Text {
  match question {
    :collects(kind) => "Is {mid_sentence(kind.label)} collected?"
    :shares(kind) => "Is {mid_sentence(kind.label)} shared?"
    :collects_from_children => "Is any data collected from children under 13?"
    :targets_minors => "Is data from anyone under 18 used to target ads?"
    :targets_europe => "Is data from players in Europe used to target ads?"
    :leaves_vietnam => "Is data from players in Vietnam shared with a company abroad?"
  }
}

pub fn yes_or_no(is_yes: Bool) -> Str {
  if is_yes { "Yes" } else { "No" }
}

pub fn totals(collected: Int, shared: Int) -> Text {
  if collected == 0 { return "This game collects no player data." }
  kinds = collected.with_noun("kind", "kinds")
  sharing = if shared == 0 { "shares none" } else { "shares {shared}" }
  "This game collects {kinds} of player data, and {sharing} with other companies."
}

pub const terms = "Children are under 13, teens are 13 to 17, and adults are 18 and over. "
  + "Other regions are all those outside Vietnam, Europe and the USA. "
  + "Data is shared if another company gets it for its own use."
