fn mention(genus: Genus, species: Str, position: Position = :mid_sentence) -> Mention {
  Mention { name: Name { genus, species }, position }
}

fn shown(mentions: [Mention], unmarked: [Genus] = []) -> Text {
  choose(mentions, unmarked).map(form => form.abbreviation else "full").join(" ")
}

const bee = mention("Apis", "mellifera")
const mosquito = mention("Aedes", "aegypti")

expect shown([]) == ""

test "a name is in full at first, and at the start of a sentence" {
  expect shown([bee, bee, mention("Apis", "mellifera", :sentence_start), bee]) == "full A full A"
}

test "a new species is in full even if its genus is familiar" {
  expect shown([bee, mention("Apis", "cerana"), mention("Apis", "cerana")]) == "full full A"
}

test "a heading is in full, and doesn't introduce a name" {
  heading = mention("Apis", "mellifera", :out_of_flow)
  expect shown([heading, bee, heading, bee]) == "full full full A"
}

test "any other genus in the part takes the initial away, even a later or an unmarked one" {
  genus_alone = Mention { name: Name { genus: "Aedes" } }
  expect shown([bee, mosquito, bee, mosquito]) == "full full Ap Ae"
  expect shown([bee, bee, mosquito]) == "full Ap full"
  expect shown([bee, bee, genus_alone, genus_alone]) == "full Ap full full"
  expect shown([bee, bee], ["Aedes"]) == "full Ap"
}

test "the author and year wait for a mention that has room" {
  cramped = Mention { ..bee, has_room_for_authority: false }
  expect choose([cramped, bee, bee]).map(form => form.shows_authority) == [false, true, false]
}

test "a typed author takes their turn" {
  typed = Mention { ..bee, has_typed_author: true }
  expect choose([typed, bee]).map(form => form.shows_authority) == [false, false]
}

test "the family waits for a mention that has room, and no typed author" {
  cramped = Mention { ..bee, has_room_for_authority: false }
  typed = Mention { ..bee, has_typed_author: true }
  expect choose([cramped, typed, bee, bee]).map(form => form.shows_family)
    == [false, false, true, false]
}
