import ./fixtures { insects }

// For brevity, these tests write @bee, @mosquito and @moth for three marks.
fn finish_shorthand(text: Str) -> Finished {
  source = text
    .replace("@bee", `{{Apis dorsata}}`)
    .replace("@mosquito", `{{Aedes aegypti}}`)
    .replace("@moth", `{{Manduca sexta}}`)
  finish(source, species_list.parse(insects))
}

fn written(text: Str) -> Text { finish_shorthand(text).text }

test "the forms follow the paragraphs when they're rearranged" {
  first = `We caught {{Aedes aegypti}}.`
  second = `We flew {{A. aegypti}}.`
  expect written("{first}\n\n{second}") == "We caught *Aedes aegypti*.\n\nWe flew *A. aegypti*."
  expect written("{second}\n\n{first}") == "We flew *Aedes aegypti*.\n\nWe caught *A. aegypti*."
}

test "a familiar name is in full at the start of a sentence" {
  expect written("In @bee. @bee and @bee") == "In *Apis dorsata*. *Apis dorsata* and *A. dorsata*"
}

test "each part introduces its own names, and has its own abbreviations" {
  ending = each("\n", "\r\n")
  source = """
    # On @bee
    ## Abstract
    In @bee and @bee.
    ## Methods
    In @bee and @bee.

    Figure 1. In @mosquito and @mosquito.

    In @mosquito, @mosquito and @bee.
    """
  expected = """
    # On *Apis dorsata*
    ## Abstract
    In *Apis dorsata* and *A. dorsata*.
    ## Methods
    In *Apis dorsata* and *Ap. dorsata*.

    Figure 1. In *Aedes aegypti* and *A. aegypti*.

    In *Aedes aegypti*, *Ae. aegypti* and *Ap. dorsata*.
    """
  expect written(source.replace("\n", ending)) == expected.replace("\n", ending)
}
