// Who plays. Every player belongs to exactly one audience: an age group in a region.
import json { Json }

pub table Region | label: Str {
  vietnam        | "Vietnam"
  europe         | "Europe"
  usa            | "USA"
  elsewhere      | "Other"
}

pub table Age | label: Str | years: Str {
  child       | "Children" | "under 13"
  teen        | "Teens"    | "13 to 17"
  adult       | "Adults"   | "18 and over"
}

pub table Audience | region: Region | age: Age {
  vn_child         | :vietnam       | :child
  vn_teen          | :vietnam       | :teen
  vn_adult         | :vietnam       | :adult
  eu_child         | :europe        | :child
  eu_teen          | :europe        | :teen
  eu_adult         | :europe        | :adult
  us_child         | :usa           | :child
  us_teen          | :usa           | :teen
  us_adult         | :usa           | :adult
  other_child      | :elsewhere     | :child
  other_teen       | :elsewhere     | :teen
  other_adult      | :elsewhere     | :adult
}

pub Audience is Json

// No age group in any region escapes the checks.
claim every region: Region {
  every age: Age {
    any audience: Audience { audience.region == region and audience.age == age }
  }
}

pub fn Region.audiences(self) -> List<Audience> { Audience.all.filter(it => it.region == self) }

pub fn Age.audiences(self) -> List<Audience> { Audience.all.filter(it => it.age == self) }

// Some age groups in some regions, which is how people speak of audiences.
pub data Band { ages: List<Age>, regions: List<Region> }

// Age groups that have the same regions go in one band.
pub fn bands(audiences: [Audience]) -> List<Band> {
  var ages_by_regions = Map<List<Region>, List<Age>>()
  for age in Age.all {
    regions = age.audiences().filter(it => audiences.has(it)).map(it => it.region)
    if not regions.is_empty() { ages_by_regions.get_or_insert(regions, []).push(age) }
  }

  ages_by_regions.map((regions, ages) => Band { ages, regions })
}

expect Region.europe.audiences() == [:eu_child, :eu_teen, :eu_adult]
expect Age.teen.audiences() == [:vn_teen, :eu_teen, :us_teen, :other_teen]
