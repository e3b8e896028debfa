# Reviews

Mended since these reviews: bugs 1, 2, 4, 11, 12 and 15, `*An. junius*` beside a typed `*An. stephensi*`, Quarto's shortcodes, and `--out` replacing a marked manuscript. The owner has settled that a listed abbreviation is dropped with no warning. All else is still open.

## 2027-01-08, after customary abbreviations (33b949f)

I ran some 400 handwritten cases through the built command: listed abbreviations and their errors, odd lists, captions, abstracts, metadata, sentence starts, italics, typed authors, styles, links, pipes and its own output. 60,000 jumbled manuscripts gave no panic or hang. Images embedded as 4 MB of text, tables of 50,000 rows and a list of 200,000 species each took under a second. I found nothing wrong in reading the `abbreviation` column, or in choosing a form. I had no Pandoc, so nothing was rendered.

### Bugs, worst first

Each gives exit code 0 and no warning. `⏎` is a line break. Unless a case changes it, the list is:

    genus,species,authority,abbreviation
    Manduca,sexta,"(Linnaeus, 1763)",
    Apis,mellifera,,
    Anax,junius,,
    Anopheles,gambiae,,An.
    Culex,pipiens,L.,Cx.

1. **An unmarked name is missed if its full stop is outside the italics,** as in `*An*. *gambiae*` or `<i>Cx</i>. <i>pipiens</i>`, which is how some journals set it.
   - Input: `Of {{Anax junius}}, {{Apis mellifera}} and {{Anax junius}}, unlike *An*. *gambiae*.`
   - Right: the warning `"An. gambiae" isn't marked`, and *Anax* in full, as with `*An.* *gambiae*` (rules 7 and 3).
   - Got: `… and *An. junius*, unlike *An*. *gambiae*.` So two genera share *An.*
2. **The text under a figure's title in bold is read as main text.**
   - Input: `We saw {{Manduca sexta}}.⏎⏎**Figure 1. Wing shape**⏎⏎Wings of {{Manduca sexta}}.`
   - Right: the second name in full, as under `### Figure 1. Wing shape`. NOTES.md says that such a bold line is a heading, and that the paragraph after a heading with a label is the caption.
   - Got: `Wings of *M. sexta*.` If the figure comes first, it's the main text's first mention that's abbreviated (rule 1).
3. **Metadata isn't recognized after a blank line at the top of the file,** or after a comment and a blank line. Pandoc allows both.
   - Input: `⏎---⏎author: Li⏎abstract: We saw {{Manduca sexta}}.⏎date: 2026⏎---⏎⏎We saw {{Manduca sexta}}.`
   - Right: in full both times (rule 1).
   - Got: `We saw *M. sexta*.` in the main text. In such a file, `title: {{Manduca sexta}} flies` also comes out as invalid YAML with no warning.
   - Likewise, Pandoc's title block `% Flight of {{Manduca sexta}}⏎% A. Li⏎⏎We saw {{Manduca sexta}}.` puts the author in the title, and gives `We saw *M. sexta*.`
4. **`--out` overwrites the marked manuscript if that's piped in.**
   - Input: `cat paper.md | species-names -s list.csv --out paper.md`
   - Right: the marked copy survives (rule 6, and README.md's "never over an input"), as it does with `< paper.md`.
   - Got: paper.md is replaced by the finished text, and its marks are lost.
5. **A caption whose label has an anchor or a link is read as main text.**
   - Input: `We saw {{Manduca sexta}}.⏎⏎[]{#_Ref1 .anchor}Figure 1. Wing of {{Manduca sexta}}.` The same goes for `[Figure 1]{#f1}.` and `[**Figure 1.**](a.png)`.
   - Right: in full, since the paragraph opens with `Figure 1.` on the page (rule 1). `<a id="f1"></a>Figure 1.` works.
   - Got: `Wing of *M. sexta*.`
6. **A sentence or a cell can start with an abbreviation** (rule 2). After a first mention, each of these gives `*M. sexta*`, and should be in full:
   - `It flew.{Li, 2020 #12} {{Manduca sexta}} is big.`, with an EndNote citation
   - `See https://a.org/x.^1^ {{Manduca sexta}} is big.`
   - `<b>Moths</b> {{Manduca sexta}} is big.` as a paragraph, though `**Moths**` works
   - the second row of a simple table, `Species  Mass⏎-------  ----⏎Bee      3 mg⏎{{Manduca sexta}}  4 mg`
7. **A superscript citation costs a name its author.**
   - Input: `We saw {{Manduca sexta}}<sup>1,2</sup> fly.`
   - Right: the author and year are added, as they are before `^1^` or `[^1]`. NOTES.md skips only a mention in italics, or one that's joined to "'s" or "-like".
   - Got: `We saw *Manduca sexta*<sup>1,2</sup> fly.` Only a style warns of it.
8. **An added author breaks metadata in single quotes.**
   - Input: the authority `D'Abrera, 1986`, and `---⏎abstract: 'We saw {{Manduca sexta}} fly.'⏎---`
   - Right: valid YAML, or a warning, as for a star or a colon.
   - Got: `abstract: 'We saw *Manduca sexta* D'Abrera, 1986 fly.'`, which PyYAML refuses.
9. **The author splits a possessive that has no "s".**
   - Input: `We saw {{Culex pipiens}}' wings.`
   - Right: the author waits, as it does before "'s".
   - Got: `We saw *Culex pipiens* L.' wings.`
10. **A genus with a citation's number joined to it isn't flagged.**
    - Input: `We saw Manduca12 fly.`
    - Right: a warning, as for `Manduca sexta12` (rule 7).
    - Got: none.
11. **An added author can be in italics.**
    - Input: the authority `Smith <i>et al.</i>, 2015`, and `Of {{Culex pipiens}}.`
    - Right: the list is refused, as it is for `*et al.*` (rule 5).
    - Got: `Of *Culex pipiens* Smith <i>et al.</i>, 2015.`

### For the owner to decide

I tried each of these. They follow README.md or NOTES.md, or neither covers them, but they could hurt. There's no warning unless it says so.

- **A listed abbreviation is dropped silently** (the first open question in NOTES.md). With *Aedes* listed as `Ae.` and *Aedeomyia* as `Ad.`, a part with both gets `*Ad. squamipennis*`, but `*Aedes aegypti*` in full every time. Beside *Anax* you get `*Ano. gambiae*`. Should there be a warning?
- **A customary abbreviation can go to another genus.** A caption with *Anax* and *Apis* gets `*An. junius*`, while the main text has `*An. gambiae*`. It does so even beside a typed `*An. stephensi*`, though that gets a warning as an unlisted name.
- **An unlisted genus may take no initial away.** `*A. mellifera*` is written beside `*Aglais io*`, a plain `Acheta domesticus`, or `*Acheta domesticus, Anasa tristis*`. Nor does a genus in a caption's footnote.
- **With no heading after the abstract, the opening paragraphs are read as abstract,** even after a line of keywords or a `---`. A name's first mention there can be abbreviated.
- **These are read as main text,** so a first mention in them or after them can be abbreviated: `Summary:`, `<div class="abstract">`, `## Structured Abstract`, `## Author summary`, `Figure 1 (a) wing of`, `**Fig. 1** “Clap” in`, `Supp. Fig. 1.`, `Supporting Information Figure S1.`, `Additional file 1: Table S1.`, LaTeX's `\caption{…}` and bookdown's `(ref:wing)`.
- **An author is doubled if it's typed a little differently,** as with `(de Geer, 1776)` for `(De Geer, 1776)`, `(Müller, 1764)` for `(O.F. Müller, 1764)`, or a "ü" that's typed as two characters. So it is after `sensu stricto` or `(Sphingidae)`.
- **A name in a cited title is shortened.** The reference list is checked for unmarked names, but once marked, a title becomes `Flight of *M. sexta*`. It needs `{{!…}}`, which README.md doesn't suggest.
- **A name changes the width of its cell,** so the columns of a grid or simple table no longer line up. Pandoc reads those tables by position.
- **Quarto's shortcodes are errors,** as in `{{< pagebreak >}}`, and `{{!…}}` doesn't help, since it drops the braces. So is `{{a}}` in `\(…\)` or `\begin{equation}`. Nothing is written, and you're told.

## 2027-01-08, a second look (e34cd3e)

I looked where the review above didn't, with some 300 handwritten cases: a paper's front matter, Markdown as word processors export it, links, text that no reader sees, unclosed divs, subgenera and subspecies, lists as spreadsheets and R save them, odd authorities under a style, and slips with `--out`. 15,000 jumbled authorities and families gave no panic. Of 12,000 jumbled manuscripts, none changed with CR LF, and two that no one would write changed with a byte order mark. A checklist of 50,000 species in 10,000 genera took 3 seconds, and the slowest of 45 large inputs took 8. I found nothing wrong in choosing a form: the bugs are in reading the manuscript or rewording an authority. Nothing was rendered, since there's no Pandoc here.

### More bugs, worst first

The numbers go on from those above, and the list is the same unless a case changes it. Each gives exit code 0 and no warning, except for the last.

12. **Keywords under their own heading use up the main text's first mention.**
    - Input: `## Abstract⏎⏎We saw {{Manduca sexta}}.⏎⏎## Keywords⏎⏎flight, {{Manduca sexta}}⏎⏎## Introduction⏎⏎We saw {{Manduca sexta}}.`
    - Right: the introduction has the name in full, with its author (rule 1). NOTES.md says that a name in a line of keywords or a running title has no author and isn't a first mention, and `Keywords: flight, …` works.
    - Got: `flight, *Manduca sexta* (Linnaeus, 1763)`, and then `We saw *M. sexta*.`
    - So it is under `## Running title`, in a list under `**Keywords:**`, and after `Key-words:` or `Index Terms—`. Under a `**Keywords**` that follows `## Abstract`, the keyword itself becomes `*M. sexta*`.
13. **A caption on its image's line is read as main text.**
    - Input: `We saw {{Manduca sexta}}.⏎⏎![](a.png){width="6in"}Figure 1. Wing of {{Manduca sexta}}.` The same goes for `![](a.png)<br>**Figure 1.**`.
    - Right: in full (rule 1), as it is with a line break after the image, or after `<img src="a.png"><br>`.
    - Got: `Wing of *M. sexta*.` If the figure comes first, it's the main text's first mention that's abbreviated.
14. **A line that's all in bold isn't a heading if its bold is in two pieces,** or if it has an anchor or ends in `\`.
    - Input: `**Flight of** ***{{Manduca sexta}}***⏎⏎We saw {{Manduca sexta}}.`
    - Right: no author in the title, and the text's name in full (rule 1). NOTES.md says that a first line that's all in bold is a heading.
    - Got: the author in the title, and `We saw *M. sexta*.`
    - Likewise, `**1.** **Background**`, `[]{#_Toc1 .anchor}**Background**` and `**Background**\` don't end an `**Abstract**`, so the first mention under them is abbreviated.
15. **A forgotten `:::` makes the rest of the paper one caption or abstract.**
    - Input: `::: caption⏎Wing of {{Manduca sexta}}.⏎⏎# Results⏎⏎We saw {{Manduca sexta}}.⏎⏎Figure 2. Wake of {{Manduca sexta}}.`
    - Right: an error, as for an unclosed comment or code fence, or else all three in full (rule 1).
    - Got: `We saw *M. sexta*.` and `Figure 2. Wake of *M. sexta*.`
16. **An unmarked name is missed if it has a subgenus,** as mosquitoes often do.
    - Input: `Of {{Anax junius}}, {{Apis mellifera}} and {{Anax junius}}, unlike *An.* (*Cellia*) *gambiae*.`
    - Right: a warning, and *Anax* in full (rules 7 and 3).
    - Got: `… and *An. junius*, unlike *An.* (*Cellia*) *gambiae*.` So two genera share *An.*
    - `An\. gambiae` and `An&#46; gambiae` are missed too, though NOTES.md says that an escape or an entity is read as the character that it shows. So is LaTeX's `An.~gambiae`.
17. **A subspecies after "ssp." or "subsp." gets its species' author.**
    - Input: the rows `Apis,mellifera,"Linnaeus, 1758",` and `Apis,mellifera carnica,"Pollmann, 1879",`, and `We saw {{Apis mellifera}} subsp. *carnica* fly.`
    - Right: the warning `"Apis mellifera carnica" is only partly marked`, as without "subsp." (rule 7).
    - Got: `We saw *Apis mellifera* Linnaeus, 1758 subsp. *carnica* fly.`
18. **A typed author is doubled after a link, or in a table's next cell** (rule 8).
    - Input: `We saw [{{Manduca sexta}}](https://a.org) (Linnaeus) fly.`
    - Right: nothing is added, since only a space and a bracket show between the two.
    - Got: `[*Manduca sexta* (Linnaeus, 1763)](https://a.org) (Linnaeus)`
    - The row `| {{Manduca sexta}} | (L., 1763) |` gets the author too, though NOTES.md says that L. is Linnaeus, and `| (Linnaeus, 1763) |` works. So does a cell with "and" for a listed "&".
19. **A mark that no reader sees is the first mention.**
    - Input: `[a]: a.png "Wing of {{Manduca sexta}}"⏎⏎We saw {{Manduca sexta}}.` The same goes for the comment `[//]: # (move {{Manduca sexta}} up)`.
    - Right: the text's name in full (rule 1). NOTES.md says that a name in a link's title isn't a first mention.
    - Got: `We saw *M. sexta*.`
20. **A definition in a list of terms is read as a table's caption,** with no table near it.
    - Input: `We saw {{Anax junius}} and {{Anax junius}}.⏎⏎Hive⏎⏎:   a home of {{Apis mellifera}} and {{Apis mellifera}}`
    - Right: `*An. junius*` and `*Ap. mellifera*`, since it's all main text (rule 3).
    - Got: `*A. junius*` and `*A. mellifera*`.
21. **A table of contents stops "Summary" from being the abstract.**
    - Input: `1. Introduction⏎2. Methods⏎⏎## Summary⏎⏎We saw {{Manduca sexta}}.⏎⏎## Introduction⏎⏎We saw {{Manduca sexta}}.` The same goes for a paragraph `[Introduction](#introduction)`.
    - Right: in full both times, as it is without the contents (rule 1).
    - Got: `We saw *M. sexta*.` in the introduction.
22. **More items can start with an abbreviation,** as in bug 6 (rule 2). After a first mention, each of these gives `*M. sexta*`, and should be in full: `<dl><dt>Moth</dt><dd>{{Manduca sexta}} is big.</dd></dl>`, `II) {{Manduca sexta}} is big.`, and `\item Bees⏎\item {{Manduca sexta}} is big`.
23. **An added author splits joined words,** as in bug 9.
    - Input: `*{{Manduca sexta}}*–*{{Apis mellifera}}* pairs`
    - Right: the author waits, as it does without the stars. NOTES.md says that such a mark comes out like the bare one.
    - Got: `*Manduca sexta* (Linnaeus, 1763)–*Apis mellifera* pairs`
    - So it does in `{{Manduca sexta}}- and bee-like`, and in `[{{Manduca sexta}}](u)'s`.
24. **A link by reference is broken.**
    - Input: `We saw [{{Manduca sexta}}] fly.⏎⏎[{{Manduca sexta}}]: https://a.org`
    - Right: the two labels still match, or there's a warning.
    - Got: `[*Manduca sexta* (Linnaeus, 1763)]` and `[*Manduca sexta*]: https://a.org`.
25. **A style without `year` leaves bits of the date behind.**
    - Input: the style `text: author`, the authority `Hübner, "1816" [1819]`, and `Of {{Culex pipiens}}.`
    - Right: `Of *Culex pipiens* Hübner.` NOTES.md says that it loses every year or range of years.
    - Got: `Of *Culex pipiens* Hübner, "".` Likewise, `(Hübner, [1808]-[1809])` gives `(Hübner-)`, and `Linnaeus, 1758: 576` gives `Linnaeus: 576`.
26. **A mark that's wrapped in a quotation is refused.**
    - Input: `> We saw {{Manduca⏎> sexta}}.`
    - Right: the name is written, as it is when wrapped in a paragraph.
    - Got: exit code 2, and `"Manduca > sexta" isn't in the species list`.

### More for the owner to decide

I tried each of these too. There's no warning unless it says so.

- **`--out` replaces a marked manuscript that isn't this run's input.** With the two files swapped, `species-names -s list.csv finished.md --out paper.md` loses paper.md's marks, and warns only of unmarked names. With the manuscript left out and nothing on standard input, paper.md is emptied. Should a file that has marks be refused?
- **A slip in the list goes into the paper.** R's `NA` for a blank gives `*Manduca sexta* NA`, or `NA (NA: NA)` with a family. A column headed `author` is ignored, so no author is added. So is one headed `subspecies`, and the species then gets that row's author. An unquoted `(Linnaeus, 1763)` in a row that leaves off its last cell gives `*Manduca sexta* (Linnaeus`.
- **A title in plain type, or in bold over two lines, is main text.** It gets the author, and the introduction's first mention is abbreviated. So it is with an `<h1>` over several lines or inside `<center>`, and with a heading in a quotation.
- **Deleted or hidden text counts as the first mention,** as in `~~…~~`, `{--…--}`, `[…]{.deletion}`, `[…]{.comment-start}` and `::: {.content-hidden}`. Once it's gone, the name is never given in full. A table's cell counts too, though a journal may move the table.
- **More is read as main text:** `::: {#abstract}`, `::: {custom-style="Abstract"}`, `\begin{abstract}`, `## Abstract [250 words]`, `## Graphical abstract`, `**Abstract:**` directly under the authors' line, `**Fig. 1** (Color online) Wing`, `**Figure 1 legend.**`, `Figure~1.`, `**Appendix 1—figure 1.**`, an unnumbered `**Figure.**`, and a caption in a table's cell.
- **`Figure 1—figure supplement 1 shows` is read as a caption,** and so is `Table 1<sup>12</sup> shows`. The main text can then have `*A. junius*` in one paragraph and `*A. mellifera*` in the next.
- **A name that's partly marked isn't flagged if it's unlisted.** `{{Apis}} *florea*` passes, and `{{Apis mellifera}} *ligustica*` gets the species' author in its middle.
- **A name can go without its author.** That's so if a comma is inside its italics, as in `*{{Manduca sexta}},*`, in `_**{{Manduca sexta}}**_`, and where Walker named it and `(Walker, pers. comm.)` or `(Walker, in press)` comes next. A style warns of the first two.
