// Tries what each tag means to sentences, typed authors and typed families.
import server/scenarios { CommandResult }
import ./commands { expect_run }
import ./drafts { full_moth, source_of, written }
import ./fixtures { classified_insects, flying_insects }

test "a tag may start a sentence, and part a name from an author or a family" with scenarios {
  draft = """
    <p>We saw \{\{Anax junius}}</p><p>Drury kept Aeshnidae.</p>

    <table><tr><td>@moth</td><td>Sphingidae</td></tr></table>

    We fed <em>@moth</em> daily<br>\{\{Anax junius}} hunts, and we fed <b>\{\{Anax junius}}</b> too.

    """
  stdout = """
    <p>We saw *Anax junius* (Drury) (Odonata: Aeshnidae)</p><p>Drury kept Aeshnidae.</p>

    <table><tr><td>*Manduca sexta* (Linnaeus)</td><td>Sphingidae</td></tr></table>

    We fed *M. sexta* daily<br>*Anax junius* hunts, and we fed <b>*A. junius*</b> too.

    """
  expect_run(
    source_of(draft),
    flying_insects,
    CommandResult { stdout },
    journal: "text: author family\n",
  )
}

table Typed | tags: Str             | starts_sentence: Bool | stops_author: Bool | stops_family: Bool {
  blocks    | "p div li"            | true                  | true               | true
  headings  | "h1 h3 h6 blockquote" | true                  | false              | true
  groups    | "dt dd table tr"      | false                 | false              | true
  cells     | "td th"               | true                  | true               | false
  breaks    | "br br/"              | true                  | false              | false
  inline    | "span sup h7"         | false                 | false              | false
}

test "a tag means the same whether it opens or closes" {
  typed = each(Typed.all)
  tag = "<{each("", "/")}{each(typed.tags.words().list())}>"
  expect written("In @moth and {tag}@moth").ends_with("*Manduca sexta*") == typed.starts_sentence
  expect written("In @moth{tag} Linnaeus").contains(full_moth) == typed.stops_author
  expect written("In @eastern_bee,{tag} Apidae", classified_insects, "text: family")
      .contains("(Apidae)")
    == typed.stops_family
}
