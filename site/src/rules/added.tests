import ../testing/disguises { Disguise }

const gio_ads = Added { name: "Gió Ads", version: "4.1" }

fn with_options(new_options: List<Text>) -> Added { gio_ads.edited(Edits { new_options }) }

expect with_options(["Offers", "Retargeting"]).problem(["Sen Ads"]) is none

test "a name or a version is missing exactly when it reads as nothing" (disguise: Disguise) {
  (blank, words) = (disguise.over(""), disguise.over("Mây Push"))
  expect gio_ads.edited(Edits { name: words, version: words, new_options: [words] }).problem([])
    is none
  expect gio_ads.edited(Edits { name: blank }).problem([]) == Problem.blank_name
  expect gio_ads.edited(Edits { version: blank }).problem([]) == Problem.blank_version
  expect with_options([words, blank]).problem([]) == Problem.blank_option(2)
}

test "names are the same if they read the same, whatever their case and accents" (
  disguise: Disguise,
) {
  name = disguise.over(each("Đom Đóm", "DOM DOM", "đòm đom"))
  expect gio_ads.edited(Edits { name }).problem(["Tre", "Đom Đóm"]) == Problem.taken_name("Đom Đóm")
  expect gio_ads.edited(Edits { name }).problem(["Đom Đóm Crashes", "Đom"]) is none
  expect with_options(["Đom Đóm", "Offers", name]).problem([]) == Problem.repeated_option(1, 3)
}

test "two options can swap their names" {
  swapped = with_options(["Offers", "Videos"])
    .edited(Edits { renamed: Map.of_pairs([(2, "Offers"), (1, " Videos "), (7, "Deleted")]) })
  expect swapped.options.into_list() == [(1, "Videos"), (2, "Offers")]
}
