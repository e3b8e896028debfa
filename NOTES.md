# Notes

## Rules that must always hold
1. A name is written in full the first time I meet it in the main text, in the abstract and in each caption. A mention in a caption never counts for the main text.
2. No sentence starts with an abbreviated name.
3. Within one part, no abbreviation could stand for two genera.
4. A name that I've already met is abbreviated, where that's safe.
5. The name is in italics, and an added author, year, order or family never is.
6. Apart from its marks, my manuscript comes out exactly as I wrote it, and no run replaces a file that holds my marks.
7. I'm told of every listed name that I forgot to mark, and a mark that can't be identified is never guessed at.
8. The command never adds a naming author beside the same one that I typed as the name's author.
9. I'm told of every listed name that keeps its braces in code or math.
10. With a style, each species in a part's running text has the author and family that it asks for, typed or added once, or I'm told.
11. A style changes only what's added after a name, never the name's form or a word that I typed.
12. Listing an abbreviation changes only how a genus is shortened, never the species part, the italics or what's added after the name.
13. An abbreviated name that I forgot to mark gets the same warning, and counts for the same genera, wherever its italics open and close.
14. Keywords and running titles never take a first mention or an author from the running text.

## Other rules
Forms:
- A new species is in full even if its genus has already appeared. A subspecies counts as a name of its own.
- An abbreviation could stand for each genus that starts with its letters, and for each that it's listed for. Two genera may list the same one.
- A genus is shortened to its listed abbreviation, unless that could stand for another genus in the part. Otherwise it gets the shortest start that couldn't, as in *Ae.* and *Ap.* Being clear outranks a listed abbreviation, with no warning.
- A genus stays whole if its abbreviation would be no shorter, as with *Bombus* beside *Bombyx*.
- A genus takes an initial or a listed abbreviation away from another wherever it is in the part, even if it's later or unmarked. One that's only in the list doesn't.
- A flagged name that's unlisted and abbreviated counts for each genus that lists just those letters, and not for one that merely starts with them.
- In a heading, a footnote, a line of keywords, a running title and metadata other than the abstract, a name is in full, has no author, and doesn't count as a first mention.
- Where a sentence may be starting, the name is in full. That includes after a colon, "etc." or a panel's letter, and at the start of a list's item, a quotation or a table's cell. An HTML paragraph, heading or div starts a sentence, and so does the text after it.

Italics and authors:
- Italics around just a mark are absorbed, so `*{{Apis mellifera}}*` comes out like the bare mark. In a longer passage in italics, the name stays in italics with the rest.
- Two marks with nothing between them aren't an error. They give `*Apis**Aedes*`, whose middle stars show on the page.
- The author and year come from the species list, and are added once in each standalone part, captions included, unless a style says otherwise.
- The author and year skip a mention that's in such a passage, or is joined to "'s" or "-like", and go with the part's next one, if there is one.
- They aren't added, there or later in the part, if the listed ones are typed after that mark, in its paragraph or item, or in a table's next cell. The same goes for the author alone, if only spacing or an opening bracket shows between the two, in one paragraph, item or cell. If they're typed in italics, they still count, and there's a warning. One that's typed in a heading or a footnote doesn't count for the running text.
- Only punctuation may come between a name and its typed author and year. So in `{{Manduca sexta}} (Sphingidae) (Linnaeus, 1763)` they're taken for a citation, and the listed ones are added too.
- L. and Linnaeus are the same author, as are F. and Fabricius, and "&" is the same as "and". An author may be in capitals, and may have initials if the year is typed too. Other spellings aren't recognized, and `(L. Smith` is someone else.
- The author followed by "et al." or by another year, from 1700 to 2099, is a citation, so the listed author and year are still added. So they are before `(Drury & Li, 2015)` and `Drury's`. If the list gives no year, any typed year is taken as the name's own.
- An authority that ends in a full stop shares it with its sentence, even if italics or bold close in between, unless an added family comes between.

Styles:
- A style's kinds and words are in lower case, and a word that's given twice on a line is an error. Spaces at a line's start or round its colon don't matter.
- Without `year`, an authority loses every year or range of years that it has, with any brackets that hold nothing else. One that's only a year is then no author.
- `initial` leaves "O. Fabricius" and "Linnaeus & Smith" as they are.
- The family skips a mention that has no room for an author, or that has a typed one, even in a table's next cell. It goes with the part's next mention, if there is one.
- A typed family is the listed one as a whole word, as it's listed or in capitals. One that's typed at a later mention doesn't stop it from being added at an earlier one.
- In counting the eight words, a number is a word, and so is each of "bee's", "e.g." and "well-fed". Code, math, addresses, comments, attributes, footnotes and another part's text, such as an image's, are passed over, and a family there isn't typed. `{{!…}}` ends the search as any mark does.
- The list's `order` and `family` are only read if the style uses `family`. They then can't hold `*`, `_` or `<`, which could put them in italics. A name that's listed twice needs the same ones both times, and a blank differs from any other. A species doesn't take them from its genus's row.
- A kind with no line asks for the author, so it's warned of too. Without `--style`, nothing is said to be lacking.
- At one mark, the warnings of what's lacking come before `put this value in quotes`.

Parts:
- An abstract ends at the next heading of its level or above, or at "Introduction". "Summary" is the abstract if it comes before any abstract or introduction.
- A paragraph that opens with just "Introduction" in bold or italics, with a full stop or colon inside or directly after them, ends the abstract, and is running main text. It ends nothing if it's the abstract's first paragraph, if a heading "Introduction" is still to come, or inside `::: abstract`, `::: caption`, a `<figcaption>` or a Quarto caption. With text after it on its line, it doesn't stop a later "Summary" from being the abstract.
- A bold or lower heading that comes before any of the abstract's text is its first subheading. The abstract then ends at a higher heading, at "Introduction", or where that first title comes again.
- A paragraph's first line is a heading if it's all in bold, with no final full stop. It ranks below real headings, and lowest if there's no blank line under it. Then it doesn't end an abstract if "Introduction" is still to come. A line that's an HTML heading is a real one.
- If a caption's label is in a heading, or is a paragraph on its own, the next paragraph is the caption. Such a heading is part of the caption.
- A caption's bold title may be in several pieces or on several lines, and its legend may be a list or a quotation. A title that's a list's item or in a quotation takes no legend, and nor does one with code, a footnote or a `:::` next.
- Under a label of keywords or a running title that's on its own, a list goes on over blank lines until its kind of marker changes. The label takes nothing if a heading, another label, code, a caption or an abstract comes next. "Title" on its own isn't such a label.
- `**Key-words**` and `**Index Terms**` are bold headings too, so they can end an abstract. The other labels in bold aren't.
- Labels, images and headings inside a `<figcaption>` are all in that one caption, and the text after it belongs to the part that it interrupted. One that's never closed ends with its paragraph. A table's `<caption>` is read in the same way.
- In a `:::` div whose id begins `fig-` or `tbl-`, the paragraph just before the closing `:::` is one caption, with any first line in bold. Only comments and footnotes may come between. If the div ends in code, a pipe, grid or HTML table, a bulleted or numbered list or a quotation, or is never closed, it has no such caption. A `:::` counts only at the start of a line.
- No value makes a div an abstract or a caption, even in `class="abstract"`.
- Attributes in braces after an image make no difference to the text below it. A name inside them, in a link's title or in a tag is written as in a heading, and isn't a first mention.
- A caption may be a list's item, and then ends with it. In a quotation, it lasts until the next label or the quotation's end.
- A table's cells belong to the text around them.
- A footnote belongs to the part where it's defined. So a genus in a caption's footnote takes no initial away in that caption.
- These need `::: caption`: text under an image with no label, unless it's a Quarto caption, and text that an image's paragraph parts from its label. A label directly under a line with no full stop is read as part of that sentence.

Reading:
- Manuscripts are read and written as Markdown, and a mark is `{{Apis mellifera}}`.
- In a mark, a listed abbreviation doesn't outrank the start of another genus. If *Anopheles* is listed as `An.`, `{{An. junius}}` is still *Anax junius*, and the mark is an error if both genera have that species.
- Fenced and inline code, math, comments, tags and addresses are copied unread. Indented code is read as prose, and a fence counts only at the start of a line, not after `-` or `>`. A mark, a comment or a code fence that's never closed is an error. A closing `:::` closes the latest div that's open, and divs that aren't a caption or an abstract needn't be closed.
- A shortcode has to close within its paragraph. It may hold others, or have Quarto's third pair of braces.
- Double braces in code or math get a warning if, as a mark, they'd fit one or more listed names. They're no mention, and take no initial away. Math includes what's between two stray dollar signs, as in `5$, for {{Apis}} and 6$`. Nothing in a comment gets a warning, but `<!--` inside code is just code.
- No quotes are added in the metadata. There's a warning at each name whose `*` begins an unquoted value, list item or key, even if I typed that star, as in `**{{Apis}}**` or `*{{Apis}} in flight*`. There's none inside quotes, in a `|` or `>` block, in a `#` comment, later in a value, or for `{{!…}}`. With a style, there's also one at a name that gets a colon anywhere in an unquoted value, from its order or from its authority.
- An entity, an escape, `--` or `---` is read as the character that it shows.
- Flagged names are the listed species, in full or abbreviated, the listed genera, and any two words in italics that look like a Latin name. A subspecies is flagged by its first two words, or as in `A. m. carnica`. So is a listed name that's only partly marked, as in `{{Apis}} mellifera`. The reference list is checked too. An unlisted genus in plain type isn't found.
- An unlisted, abbreviated name with just one of its words in italics is flagged only if its species has a usual Latin ending and at least four letters, so that `*Nature*. doi` isn't. A word that italics split into three or more pieces isn't read whole.
- An unlisted name of one word or three in italics isn't flagged, nor is one whose species has an unusual ending, as in *Aglais io*. Such a genus takes no initial away, and nor does an unlisted one in `{{!…}}`.
- The list may be separated by commas, semicolons or tabs. Other columns are ignored, and a row with no species lists just its genus. Names use the letters A to Z, and a species may have a hyphen. A name that's listed with two different authorities is an error, and so is an authority that holds `*`, `_` or `<`.
- For `--out`, `{{!…}}` is a mark too, and so are a `{{` that's never closed and double braces after a comment or a code fence that's never closed. The file there may be in Latin-1 or UTF-16, and one that can't be read isn't replaced.
- All the inputs are UTF-8. A manuscript's lines end in LF or CR LF.
