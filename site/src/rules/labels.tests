import ../testing/disguises { Disguise }

expect labels_for([]) == []

expect labels_for(["Kites", "Boats", "Kites", "Kites"])
  == ["Kites", "Boats", "Kites (2)", "Kites (3)"]

expect labels_for(["Chè Match", "Che Match"]) == ["Chè Match", "Che Match"]

test "a name that was saved with a number keeps it, and no other game gets that label" {
  expect labels_for(["Kites", "Kites", "Kites (2)", "Kites (2)"])
    == ["Kites", "Kites (3)", "Kites (2)", "Kites (2) (2)"]
}

test "names that read the same are numbered" (first: Disguise, second: Disguise) {
  (one, other) = (first.over("Chè Match"), second.over("Chè Match"))
  expect labels_for([one, other]) == [one, "{other} (2)"]
}
