// Tells games of the same name apart, on the page's own controls. A label is never saved.
import ./typed { as_read }

// A name is numbered exactly when an earlier one reads the same.
pub spec fn is_label_of(label: Str, name: Str, earlier: [Text]) -> Bool {
  if earlier.any(it => as_read(it) == as_read(name)) {
    any number: Int { label == "{name} ({number})" }
  } else {
    label == name
  }
}

// A label for each name, in the same order.
pub fn labels_for(names: [Text]) -> List<Text> {
  claim result.size == names.size
  claim every later in 0..result.size {
    every earlier in 0..later { as_read(result[earlier]) != as_read(result[later]) }
  }

  claim every at, name in names { is_label_of(result[at], name, names[..at]) }

  given = Set.of(names.map(it => as_read(it)))
  var labels = List<Text>(), shown = Set<Text>()
  for at, name in names {
    invariant every label in labels { shown.has(as_read(label)) }
    invariant every earlier in names[..at] { shown.has(as_read(earlier)) }
    invariant every reading in shown {
      not given.has(reading) or names[..at].any(it => as_read(it) == reading)
    }

    invariant every done in 0..at { is_label_of(labels[done], names[done], names[..done]) }

    var label = copy name
    if shown.has(as_read(name)) { label = numbered(name, given, shown) }
    shown.add(as_read(label))
    labels.push(label)
  }

  labels
}

// A game's own name can end in a number too, and it keeps that label.
fn numbered(name: Str, given: Set<Text>, shown: Set<Text>) -> Text {
  claim not given.has(as_read(result)) and not shown.has(as_read(result))
  claim any number: Int { result == "{name} ({number})" }

  var number = 2
  loop {
    label = "{name} ({number})"
    reading = as_read(label)
    if not given.has(reading) and not shown.has(reading) { return label }
    number += 1
  }
}
