# Notes

## Open questions
- The spec names no tools. This program assumes LaTeX, with BibTeX or Biber, and MakeIndex.
- Does `\includeonly` break "one version of the sources"? It asks LaTeX to take the other chapters'
  references from an earlier run. That's what the author wants from it, so those `.aux` files are kept.
- A document can change forever without ever returning to an earlier state, and the spec doesn't say
  when to give up on one. It's stopped when a tool has run `--max-passes` times, 20 by default.

## Rules that must always hold
1. The PDF that I'm looking at is replaced only by a run that succeeded and settled, on one version
   of my sources. I never see half of one.
2. A tool runs only if the contents of its inputs differ from those of its last good run.
3. When the helper files return to an earlier unsettled state, the loop stops, and I'm told which
   files and references keep flipping.
4. Nothing that a failed or stopped pass wrote is ever read by a later one.
5. My last save is always built, and what the tools write is never taken for a save.
6. My sources are never changed.
