# Notes

## Open questions
- **Which format are manuscripts in, and how is a name marked?** The spec doesn't say. The command reads and writes Markdown, and a mark is `{{Apis mellifera}}`.
- **Where do the naming author and year appear?** The spec only keeps them out of the italics. They come from the species list, and are added once in each standalone part, captions included. Some journals want them in the main text alone.
- **What replaces an initial that two genera share?** The shortest start of the genus that no other genus in the part has, as in *Ae.* and *An.* Customary forms that skip letters, such as *Cx.*, aren't used.

## Rules that must always hold
1. A name is written in full the first time I meet it in the main text, in the abstract and in each caption.
2. No sentence starts with an abbreviated name.
3. Within one part, no abbreviation could stand for two genera.
4. A name that I've already met is abbreviated, where that's safe.
5. The name is in italics, and its author and year are not.
6. Apart from its marks, my manuscript comes out exactly as I wrote it, and my marked copy is never overwritten.
7. I'm told of every listed name that I forgot to mark, and a mark that can't be identified is never guessed at.
