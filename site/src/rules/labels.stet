// Tells games of the same name apart, on the page's own controls. A label is never saved.
import ./typed { as_read }

// A label for each name, in the same order.
pub fn labels_for(names: [Text]) -> List<Text> {
  claim result.size == names.size
  claim every later in 0..result.size {
    every earlier in 0..later { as_read(result[earlier]) != as_read(result[later]) }
  }

  // Only a name that's been seen already is numbered.
  claim every at, name in names {
    if names[..at].any(it => as_read(it) == as_read(name)) {
      any number: Int { result[at] == "{name} ({number})" }
    } else {
      result[at] == name
    }
  }

  names
}
