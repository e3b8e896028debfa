# Reviews

## 2027-01-08, after customary abbreviations (33b949f)

I ran some 400 handwritten cases through the built command: listed abbreviations and their errors, odd lists, captions, abstracts, metadata, sentence starts, italics, typed authors, styles, links, pipes and its own output. 60,000 jumbled manuscripts gave no panic or hang. Images embedded as 4 MB of text, tables of 50,000 rows and a list of 200,000 species each took under a second. I found nothing wrong in reading the `abbreviation` column, or in choosing a form. I had no Pandoc, so nothing was rendered.

### Bugs, worst first

Each gives exit code 0 and no warning. `⏎` is a line break. Unless a case changes it, the list is:

    genus,species,authority,abbreviation
    Manduca,sexta,"(Linnaeus, 1763)",
    Apis,mellifera,,
    Anax,junius,,
    Anopheles,gambiae,,An.
    Culex,pipiens,L.,Cx.

1. **An unmarked name is missed if its full stop is outside the italics,** as in `*An*. *gambiae*` or `<i>Cx</i>. <i>pipiens</i>`, which is how some journals set it.
   - Input: `Of {{Anax junius}}, {{Apis mellifera}} and {{Anax junius}}, unlike *An*. *gambiae*.`
   - Right: the warning `"An. gambiae" isn't marked`, and *Anax* in full, as with `*An.* *gambiae*` (rules 7 and 3).
   - Got: `… and *An. junius*, unlike *An*. *gambiae*.` So two genera share *An.*
2. **The text under a figure's title in bold is read as main text.**
   - Input: `We saw {{Manduca sexta}}.⏎⏎**Figure 1. Wing shape**⏎⏎Wings of {{Manduca sexta}}.`
   - Right: the second name in full, as under `### Figure 1. Wing shape`. NOTES.md says that such a bold line is a heading, and that the paragraph after a heading with a label is the caption.
   - Got: `Wings of *M. sexta*.` If the figure comes first, it's the main text's first mention that's abbreviated (rule 1).
3. **Metadata isn't recognized after a blank line at the top of the file,** or after a comment and a blank line. Pandoc allows both.
   - Input: `⏎---⏎author: Li⏎abstract: We saw {{Manduca sexta}}.⏎date: 2026⏎---⏎⏎We saw {{Manduca sexta}}.`
   - Right: in full both times (rule 1).
   - Got: `We saw *M. sexta*.` in the main text. In such a file, `title: {{Manduca sexta}} flies` also comes out as invalid YAML with no warning.
   - Likewise, Pandoc's title block `% Flight of {{Manduca sexta}}⏎% A. Li⏎⏎We saw {{Manduca sexta}}.` puts the author in the title, and gives `We saw *M. sexta*.`
4. **`--out` overwrites the marked manuscript if that's piped in.**
   - Input: `cat paper.md | species-names -s list.csv --out paper.md`
   - Right: the marked copy survives (rule 6, and README.md's "never over an input"), as it does with `< paper.md`.
   - Got: paper.md is replaced by the finished text, and its marks are lost.
5. **A caption whose label has an anchor or a link is read as main text.**
   - Input: `We saw {{Manduca sexta}}.⏎⏎[]{#_Ref1 .anchor}Figure 1. Wing of {{Manduca sexta}}.` The same goes for `[Figure 1]{#f1}.` and `[**Figure 1.**](a.png)`.
   - Right: in full, since the paragraph opens with `Figure 1.` on the page (rule 1). `<a id="f1"></a>Figure 1.` works.
   - Got: `Wing of *M. sexta*.`
6. **A sentence or a cell can start with an abbreviation** (rule 2). After a first mention, each of these gives `*M. sexta*`, and should be in full:
   - `It flew.{Li, 2020 #12} {{Manduca sexta}} is big.`, with an EndNote citation
   - `See https://a.org/x.^1^ {{Manduca sexta}} is big.`
   - `<b>Moths</b> {{Manduca sexta}} is big.` as a paragraph, though `**Moths**` works
   - the second row of a simple table, `Species  Mass⏎-------  ----⏎Bee      3 mg⏎{{Manduca sexta}}  4 mg`
7. **A superscript citation costs a name its author.**
   - Input: `We saw {{Manduca sexta}}<sup>1,2</sup> fly.`
   - Right: the author and year are added, as they are before `^1^` or `[^1]`. NOTES.md skips only a mention in italics, or one that's joined to "'s" or "-like".
   - Got: `We saw *Manduca sexta*<sup>1,2</sup> fly.` Only a style warns of it.
8. **An added author breaks metadata in single quotes.**
   - Input: the authority `D'Abrera, 1986`, and `---⏎abstract: 'We saw {{Manduca sexta}} fly.'⏎---`
   - Right: valid YAML, or a warning, as for a star or a colon.
   - Got: `abstract: 'We saw *Manduca sexta* D'Abrera, 1986 fly.'`, which PyYAML refuses.
9. **The author splits a possessive that has no "s".**
   - Input: `We saw {{Culex pipiens}}' wings.`
   - Right: the author waits, as it does before "'s".
   - Got: `We saw *Culex pipiens* L.' wings.`
10. **A genus with a citation's number joined to it isn't flagged.**
    - Input: `We saw Manduca12 fly.`
    - Right: a warning, as for `Manduca sexta12` (rule 7).
    - Got: none.
11. **An added author can be in italics.**
    - Input: the authority `Smith <i>et al.</i>, 2015`, and `Of {{Culex pipiens}}.`
    - Right: the list is refused, as it is for `*et al.*` (rule 5).
    - Got: `Of *Culex pipiens* Smith <i>et al.</i>, 2015.`

### For the owner to decide

I tried each of these. They follow README.md or NOTES.md, or neither covers them, but they could hurt. There's no warning unless it says so.

- **A listed abbreviation is dropped silently** (the first open question in NOTES.md). With *Aedes* listed as `Ae.` and *Aedeomyia* as `Ad.`, a part with both gets `*Ad. squamipennis*`, but `*Aedes aegypti*` in full every time. Beside *Anax* you get `*Ano. gambiae*`. Should there be a warning?
- **A customary abbreviation can go to another genus.** A caption with *Anax* and *Apis* gets `*An. junius*`, while the main text has `*An. gambiae*`. It does so even beside a typed `*An. stephensi*`, though that gets a warning as an unlisted name.
- **An unlisted genus may take no initial away.** `*A. mellifera*` is written beside `*Aglais io*`, a plain `Acheta domesticus`, or `*Acheta domesticus, Anasa tristis*`. Nor does a genus in a caption's footnote.
- **With no heading after the abstract, the opening paragraphs are read as abstract,** even after a line of keywords or a `---`. A name's first mention there can be abbreviated.
- **These are read as main text,** so a first mention in them or after them can be abbreviated: `Summary:`, `<div class="abstract">`, `## Structured Abstract`, `## Author summary`, `Figure 1 (a) wing of`, `**Fig. 1** “Clap” in`, `Supp. Fig. 1.`, `Supporting Information Figure S1.`, `Additional file 1: Table S1.`, LaTeX's `\caption{…}` and bookdown's `(ref:wing)`.
- **An author is doubled if it's typed a little differently,** as with `(de Geer, 1776)` for `(De Geer, 1776)`, `(Müller, 1764)` for `(O.F. Müller, 1764)`, or a "ü" that's typed as two characters. So it is after `sensu stricto` or `(Sphingidae)`.
- **A name in a cited title is shortened.** The reference list is checked for unmarked names, but once marked, a title becomes `Flight of *M. sexta*`. It needs `{{!…}}`, which README.md doesn't suggest.
- **A name changes the width of its cell,** so the columns of a grid or simple table no longer line up. Pandoc reads those tables by position.
- **Quarto's shortcodes are errors,** as in `{{< pagebreak >}}`, and `{{!…}}` doesn't help, since it drops the braces. So is `{{a}}` in `\(…\)` or `\begin{equation}`. Nothing is written, and you're told.
