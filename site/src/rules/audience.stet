// Who plays. Every player belongs to exactly one audience: an age group in a region.
import json { Json }

pub table Region | label: Str {
  vietnam        | "Vietnam"
  europe         | "Europe"
  usa            | "USA"
  elsewhere      | "Elsewhere"
}

pub table Age | label: Str | years: Str {
  child       | "Children" | "under 13"
  teen        | "Teens"    | "13 to 17"
  adult       | "Adults"   | "18 and over"
}

pub table Audience | region: Region | age: Age {
  vn_child         | :vietnam       | :child
  vn_teen          | :vietnam       | :teen
  vn_adult         | :vietnam       | :adult
  eu_child         | :europe        | :child
  eu_teen          | :europe        | :teen
  eu_adult         | :europe        | :adult
  us_child         | :usa           | :child
  us_teen          | :usa           | :teen
  us_adult         | :usa           | :adult
  other_child      | :elsewhere     | :child
  other_teen       | :elsewhere     | :teen
  other_adult      | :elsewhere     | :adult
}

pub Audience is Json

// No age group in any region escapes the checks.
claim every region: Region {
  every age: Age {
    any audience: Audience { audience.region == region and audience.age == age }
  }
}

pub fn Region.audiences(self) -> List<Audience> { Audience.all.filter(it => it.region == self) }

pub fn Age.audiences(self) -> List<Audience> { Audience.all.filter(it => it.age == self) }

expect Region.europe.audiences() == [:eu_child, :eu_teen, :eu_adult]
expect Age.teen.audiences() == [:vn_teen, :eu_teen, :us_teen, :other_teen]
