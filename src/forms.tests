fn mention(genus: Genus, species: Text?, position: Position = :mid_sentence) -> Mention {
  Mention {
    part: 0,
    name: Name { genus, species },
    position,
    has_room_for_authority: true,
    has_typed_author: false,
    has_typed_family: false,
  }
}

fn shown(mentions: [Mention], unmarked: [Genus] = []) -> Text {
  choose(mentions, unmarked, Customary()).map(form => form.abbreviation else "full").join(" ")
}

const honeybee = mention("Apis", "mellifera")
const mosquito = mention("Aedes", "aegypti")

expect shown([]) == ""

test "a name is in full at first, and at the start of a sentence" {
  expect shown([honeybee, honeybee, mention("Apis", "mellifera", :sentence_start), honeybee])
    == "full A full A"
}

test "a new species is in full even if its genus is familiar" {
  expect shown([honeybee, mention("Apis", "cerana"), mention("Apis", "cerana")]) == "full full A"
}

test "a heading is in full, and doesn't introduce a name" {
  heading = mention("Apis", "mellifera", :out_of_flow)
  expect shown([heading, honeybee, heading, honeybee]) == "full full full A"
}

test "any other genus in the part takes the initial away, even a later or an unmarked one" {
  genus_alone = mention("Aedes", none)
  expect shown([honeybee, mosquito, honeybee, mosquito]) == "full full Ap Ae"
  expect shown([honeybee, honeybee, mosquito]) == "full Ap full"
  expect shown([honeybee, honeybee, genus_alone, genus_alone]) == "full Ap full full"
  expect shown([honeybee, honeybee], ["Aedes"]) == "full Ap"
}

test "the author and year wait for a mention that has room" {
  cramped = Mention { ..honeybee, has_room_for_authority: false }
  expect choose([cramped, honeybee, honeybee], [], Customary()).map(form => form.shows_authority)
    == [false, true, false]
}

test "a typed author takes their turn" {
  typed = Mention { ..honeybee, has_typed_author: true }
  expect choose([typed, honeybee], [], Customary()).map(form => form.shows_authority)
    == [false, false]
}

test "the family waits for a mention that has room, and no typed author" {
  cramped = Mention { ..honeybee, has_room_for_authority: false }
  typed = Mention { ..honeybee, has_typed_author: true }
  expect choose([cramped, typed, honeybee, honeybee], [], Customary())
      .map(form => form.shows_family)
    == [false, false, true, false]
}
