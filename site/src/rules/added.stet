// A component that the catalog lacks, as the studio has described it.
import json { Json }
import ./catalog { Category }
import ./typed

// An option's id is never used again, so nothing of a deleted one can pass to a later one.
pub type Added {
  pub readonly name: Text,
  pub readonly version: Text,
  pub readonly category: Category,
  pub readonly options: Map<Int, Text> = Map(),
  next_option: Int = 1,
}
  claim not typed.is_blank(@name) and not typed.is_blank(@version) and @category != :studio
  claim every id, name in @options { id < @next_option and not typed.is_blank(name) }

pub Added is Json
