# Notes

## Open questions about the spec
- **Is a title one edition, or a magazine with several?** Both work. Each row of the table is an
  edition, and an optional `title` column says which magazine it belongs to.
- **Does a nested condition have to be exact by itself?** It's taken to be exact among the editions
  that reach it, so inside `{if country = uk}` a test needn't mention the country again.

## Rules that must always hold
1. Expanding the source for any edition that I supplied gives back its copy, byte for byte.
2. A condition selects precisely the editions that contain its passage.
3. After I retire a title, no branch is left that none of the surviving editions can reach.
4. Adding or retiring editions never changes the text of the others.
5. A sentence that several editions share, in the same order, is written once, so that one
   correction reaches them all.
6. A command that fails or is interrupted never leaves me with half a source, and no command
   writes over one of its inputs, unless it's the source that I asked it to rewrite.
