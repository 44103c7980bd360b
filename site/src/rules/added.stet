// A component that the catalog lacks, as the studio has described it.
import json { Json }
import unicode
import ./catalog { Category }
import ./typed { as_read, is_blank, name_key }

// An option's id is never used again, so nothing of a deleted one can pass to a later one.
pub data Added {
  name: Text = "",
  // It's kept as it reads, so that versions are the same exactly when they're equal.
  version: Text = "",
  category: Category = :advertising,
  options: Map<Int, Text> = Map(),
  next_option: Int = 1,
} where category != :studio

pub Added is Json

// What a saved one has to keep to. Its name isn't compared here, so that a later edition of the
// catalog can take that name without making a game unreadable.
pub type Sound = Added where it.is_sound()

fn Added.is_sound(self) -> Bool {
  not is_blank(@name)
    and not is_blank(@version)
    and @options.all((id, name) => id < @next_option and not is_blank(name))
}

// Just what was typed on the form, so that saving can't undo what another tab did to the rest.
pub data Edits {
  name: Text? = none,
  version: Text? = none,
  category: Category? = none,
  renamed: Map<Int, Text> = Map(),
  new_options: List<Text> = [],
} where category != Category.studio

pub fn Added.edited(self, edits: Edits) -> Added {
  // Every option keeps its id, and a new one gets an id that none has had.
  claim every id, _ in @options { result.options.has(id) }
  claim every id, _ in result.options {
    @options.has(id) or @next_option <= id < result.next_option
  }

  claim result.next_option >= @next_option
  claim result.version == if edits.version is some(given) { as_read(given) } else { @version }

  var added = copy self
  if edits.name is some(name) { added.name = unicode.trim(name) }
  if edits.version is some(version) { added.version = as_read(version) }
  if edits.category is some(category) { added.category = category }
  for id, name in edits.renamed {
    if @options.has(id) { added.options[id] = unicode.trim(name) }
  }

  for name in edits.new_options {
    added.options[added.next_option] = unicode.trim(name)
    added.next_option += 1
  }

  added
}

// Options are numbered from 1, as the form has them.
pub type Problem =
  | blank_name
  | taken_name(Text)
  | blank_version
  | blank_option(number: Int)
  | repeated_option(first: Int, second: Int)

pub spec fn Added.is_acceptable(self, taken: [Text]) -> Bool {
  names = @options.values()
  not is_blank(@name)
    and not is_blank(@version)
    and every other in taken { name_key(other) != name_key(@name) }
    and every later in 0..names.size {
      not is_blank(names[later])
        and every earlier in 0..later { name_key(names[earlier]) != name_key(names[later]) }
    }
}

// `taken` has the names of all the other components.
pub fn Added.problem(self, taken: [Text]) -> Problem? {
  claim (result is none) == @is_acceptable(taken)

  if is_blank(@name) { return :blank_name }
  key = name_key(@name)
  if taken.first_where(it => name_key(it) == key) is some(other) { return :taken_name(other) }
  if is_blank(@version) { return :blank_version }

  names = @options.values()
  keys = names.map(it => name_key(it))
  for at, name in names {
    if is_blank(name) { return :blank_option(at + 1) }
    if keys[..at].find(keys[at]) is some(earlier) { return :repeated_option(earlier + 1, at + 1) }
  }

  none
}
