# Notes

## Rules that must always hold
1. A name is written in full the first time I meet it in the running text of the main text, of the abstract and of each caption. No other mention takes that first mention or its author away, whether it's in another part, in the keywords or in a running title.
2. No sentence starts with an abbreviated name.
3. Within one part, no abbreviation could stand for two genera.
4. A name that I've already met is abbreviated, where that's safe.
5. The name is in italics, and an added author, year, order or family never is.
6. Apart from its marks, my manuscript comes out exactly as I wrote it, and no run replaces a file that holds my marks.
7. I'm told of every listed name that I forgot to mark, or that keeps its braces in code or math. An abbreviated name that I forgot gets the same warning, and counts for the same genera, wherever its italics open and close.
8. A mark that can't be identified is never guessed at.
9. The command never adds a naming author beside the same one that I typed as the name's author.
10. With a style, each species in a part's running text has the author and family that it asks for, typed or added once, or I'm told.
11. A style changes only what's added after a name, and a listed abbreviation changes only how a genus is shortened.

## Other rules
These are the ones that neither SPEC.md nor README.md gives.

Forms:
- A new species is in full even if its genus has already appeared. A subspecies counts as a name of its own.
- A genus takes an abbreviation away from another wherever it is in the part, even if it comes later. One that's only in the list doesn't, so two genera may list the same abbreviation.
- A flagged name that's unlisted and abbreviated doesn't count for a genus that merely starts with its letters.
- Where a sentence may be starting, the name is in full. That includes after a colon, "etc." or a panel's letter, and at the start of a list's item, a quotation or a table's cell. An HTML paragraph, heading or div starts a sentence, and so does the text after it.
- Italics around just a mark are absorbed, so `*{{Apis mellifera}}*` comes out like the bare mark. In a longer passage in italics, the name stays in italics with the rest.

Authors and families:
- An added author and year skip a mention that has no room, because it's in a passage in italics or is joined to "'s" or "-like". The family skips those too, and one with a typed author, even in a table's next cell. Each goes with the part's next mention, if there is one.
- An author counts as typed if it follows a mark in running text, in the same paragraph or item. With the listed year, only punctuation may come between, and it may be in a table's next cell. With no year, only spacing or an opening bracket may. One that's typed in italics counts, and gets a warning.
- A typed author is spelled as it's listed or in capitals, and may have initials if the year is typed too. L. is Linnaeus, F. is Fabricius and "&" is "and". If the list gives no year, any typed year is the name's own.
- These are citations or other people, so the listed author is still added: the author with "et al." or another year from 1700 to 2099, `(Drury & Li, 2015)`, `Drury's` and `(L. Smith`.
- An authority that ends in a full stop shares it with its sentence even if italics or bold close in between.
- A typed family is the listed one as a whole word, as it's listed or in capitals. One that's typed at a later mention doesn't stop it from being added at an earlier one.
- In counting the eight words before a typed family, a number is a word, and so is each of "bee's", "e.g." and "well-fed". Code, math, addresses, comments, attributes, footnotes and another part's text, such as an image's, are passed over, and a family there isn't typed. `{{!…}}` ends the search as any mark does.

Styles:
- A style's kinds and words are in lower case, and a word that's given twice on a line is an error. Spaces at a line's start or round its colon don't matter.
- Without `year`, an authority loses every year or range of years that it has, with any brackets that hold nothing else. One that's only a year is then no author.
- `initial` cuts only a surname that's the whole author, so not "O. Fabricius" or "Linnaeus & Smith".
- Only with `--style` is anything said to be lacking, and then a kind with no line asks for the author. At one mark, those warnings come before `put this value in quotes`.

Headings and the abstract:
- A paragraph's first line is a heading if it's all in bold, with no final full stop, and isn't a label other than `**Key-words**` or `**Index Terms**`. It ranks below real headings, and lowest if there's no blank line under it. Then it doesn't end an abstract if "Introduction" is still to come. A line that's an HTML heading is a real one.
- An abstract ends at the next heading of its level or above, or at "Introduction". "Summary" is the abstract if it comes before any abstract, and before any heading "Introduction".
- A bold or lower heading that comes before any of the abstract's text is its first subheading. The abstract then ends at a higher heading, at "Introduction", or where that first title comes again.
- A run-in "Introduction" is just that word in bold or italics, with a full stop or colon inside or directly after them, and its paragraph is running text. It ends nothing inside `::: abstract`, `::: caption`, a `<figcaption>` or a Quarto caption.

Captions, keywords and divs:
- If a caption's label is in a heading, or is a paragraph on its own, the next paragraph is the caption. Such a heading is part of the caption. A label directly under a line with no full stop is part of that sentence.
- A caption's bold title may be in several pieces or on several lines, and its legend may be a list or a quotation. A title that's a list's item or in a quotation takes no legend, and nor does one with code, a footnote or a `:::` next.
- A caption may be a list's item, and then ends with it. In a quotation, it lasts until the next label or the quotation's end.
- Labels, images and headings inside a `<figcaption>` are all in that one caption, and the text after it belongs to the part that it interrupted. One that's never closed ends with its paragraph. A table's `<caption>` is read in the same way.
- A Quarto caption includes any first line in bold, and only comments and footnotes may come between it and the closing `:::`. If the div ends in code, a pipe, grid or HTML table, a bulleted or numbered list or a quotation, or is never closed, it has no such caption.
- Under a label of keywords or a running title that's on its own, a list goes on over blank lines until its kind of marker changes. The label takes nothing if a heading, another label, code, a caption or an abstract comes next.
- A paragraph that opens with the label "Title" isn't running text either, but that label takes nothing from below it.
- A `:::` counts only at the start of a line, and a closing one closes the latest div that's open. Divs that aren't a caption or an abstract needn't be closed. No value makes a div one of those, even in `class="abstract"`.
- A table's cells belong to the text around them, and a footnote to the part where it's defined.
- A name in the braces after an image, in a link's title or in a tag isn't in the running text.

Reading the manuscript:
- All the inputs are UTF-8, and a manuscript's lines end in LF or CR LF. An entity, an escape, `--` or `---` is read as the character that it shows.
- In a mark, a listed abbreviation doesn't outrank the start of another genus. If *Anopheles* is listed as `An.`, `{{An. junius}}` is still *Anax junius*, and the mark is an error if both genera have that species.
- Comments, tags and addresses are copied unread, as code is. Indented code is read as prose, and a fence counts only at the start of a line, not after `-` or `>`. A mark, a comment or a code fence that's never closed is an error.
- A shortcode has to close within its paragraph. It may hold others, or have Quarto's third pair of braces.
- Double braces in code or math get a warning if, as a mark, they'd fit one or more listed names. They're no mention, and take no initial away. Math includes what's between two stray dollar signs, as in `5$, for {{Apis}} and 6$`. Nothing in a comment gets a warning, but `<!--` inside code is just code.
- In the metadata, `put this value in quotes` comes at each name whose `*` begins an unquoted value, list item or key, even if I typed that star, as in `**{{Apis}}**` or `*{{Apis}} in flight*`. With a style, it also comes at a name that gets a colon anywhere in an unquoted value, from its order or from its authority. It never comes in a `|` or `>` block, in a `#` comment or for `{{!…}}`.
- For `--out`, `{{!…}}` is a mark too, and so are a `{{` that's never closed and double braces after a comment or a code fence that's never closed. The file there may be in Latin-1 or UTF-16, and one that can't be read isn't replaced.

Unmarked names:
- Flagged names are the listed species, in full or abbreviated, the listed genera, and any two words in italics that look like a Latin name. A subspecies is flagged by its first two words, or as in `A. m. carnica`. So is a listed name that's only partly marked, as in `{{Apis}} mellifera`.
- An unlisted name needs a usual Latin ending if it's in full. If it's abbreviated and just one of its words is in italics, it needs that and at least four letters, so that `*Nature*. doi` isn't flagged. A word that italics split into three or more pieces isn't read whole.
- An unlisted genus takes no initial away unless it's flagged, so neither does one in `{{!…}}`.

The species list:
- It may be separated by commas, semicolons or tabs. Other columns are ignored, and a row with no species lists just its genus. Names use the letters A to Z, and a species may have a hyphen.
- `order` and `family` are only read if the style uses `family`. A species doesn't take them from its genus's row.
- An authority, an order or a family can't hold `*`, `_` or `<`, which could put it in italics. A name that's listed twice needs the same ones both times, and a blank differs from any other.
