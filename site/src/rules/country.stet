// Whether a record has a company in the wrong country, and why.
import ./catalog { CatalogFeature, companies }
import ./flows { Flow }
import ./practice { Partner, Practice }
import ./typed

// Either the catalog has that company in the other country, or it's put in Vietnam under a name
// that says otherwise.
pub type CountryProblem = catalog_has(Partner) | name_says_abroad

pub fn country_problem(practice: Practice) -> CountryProblem? {
  spec is_at_home = practice.partner?.is_abroad == false
  claim (result is not none)
    == (contradicts_catalog(practice)
      or (is_at_home and says_abroad(practice.partner?.name else "")))
  claim (result is some(:catalog_has(_))) == contradicts_catalog(practice)

  named = try practice.partner
  if namesake_in_other_country(named) is some(known) { return :catalog_has(known) }
  if not named.is_abroad and says_abroad(named.name) { return :name_says_abroad }
  none
}

pub fn is_in_wrong_country(practice: Practice) -> Bool { country_problem(practice) is not none }

pub fn with_wrong_country(flows: [Flow]) -> List<Flow> {
  claim every flow: Flow {
    result.has(flow) == (flows.has(flow) and is_in_wrong_country(flow.practice))
  }

  flows.filter(flow => is_in_wrong_country(flow.practice))
}

// The name has the words with which a declaration marks a company abroad.
pub fn says_abroad(name: Str) -> Bool {
  typed.has_words(name, "outside Vietnam") or typed.has_words(name, "ngoài Việt Nam")
}

// It shares with a company that some record in the catalog has in the other country.
spec fn contradicts_catalog(practice: Practice) -> Bool {
  practice.partner is some(named) and any feature: CatalogFeature {
    feature.catalog_record() is some(practices) and any recorded in practices {
      recorded.partner is some(known)
        and typed.name_key(known.name) == typed.name_key(named.name)
        and known.is_abroad != named.is_abroad
    }
  }
}

fn namesake_in_other_country(named: Partner) -> Partner? {
  key = typed.name_key(named.name)
  companies().first_where(it => it.is_abroad != named.is_abroad and typed.name_key(it.name) == key)
}

// A record that did would block every draft that has its feature on.
test "the catalog doesn't have one company in both countries" (feature: CatalogFeature) {
  for practice in feature.catalog_record() else [] { expect not is_in_wrong_country(practice) }
}
