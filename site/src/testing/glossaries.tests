// Reads a description of players back, as a reader of either language would.
import ../rules/audience { Audience }

pub fn every_set_of_audiences() -> List<List<Audience>> {
  List.filled_by(4096, bits => Audience.all.filter(it => ((bits >> Int(it)) & 1) == 1))
}

// The words that a reader knows. Each age and place is paired with its part of an audience's name.
pub data Glossary {
  everyone: Text,
  all_ages: Text,
  everywhere: Text,
  outside: Text,
  ages: List<(Text, Text)>,
  places: List<(Text, Text)>,
}

// The players who would take a description to mean them. It shares no code with what writes one.
pub fn Glossary.players_in(self, description: Str) -> List<Audience> {
  if description == @everyone { return Audience.all }
  lowered = description.lower_ascii()
  phrases = lowered.split(';').list()
  Audience.all.filter(audience => phrases.any(phrase => {
    has_age = @ages.any(((age, word)) => audience.name.ends_with(age) and phrase.contains(word))
    has_place =
      @places.any(((place, word)) => audience.name.starts_with(place) and phrase.contains(word))
    (has_age or phrase.contains(@all_ages))
      and (has_place != phrase.contains(@outside) or phrase.contains(@everywhere))
  }))
}
