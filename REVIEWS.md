# Reviews

## 2027-01-08, of 8d2bd22
I ran the built program with stand-ins for the TeX tools, as there's no real TeX here. They use the same
files, and their "PDF" is text. So each input below says what a pass does. The packages that it names do
that as far as I know, but weren't run.

These were all right: twenty odd paths for `--copy` (loops, a full disk, long and non-UTF-8 names, her own
folder), a shared folder that's replaced or relinked under a watcher, a kill during a pass or during a copy
of 300 MB, 150 quick saves with .settle and the copy being removed, and odd names and links in her folder.
Steps slow down as the folder grows: 300 quick ones took 5 s, or 32 s beside 5,000 files, on the first run.

### Bugs, worst first
**1. Old text is shown as ready, if a started program reads a helper that LaTeX only writes.**
- Input: each pass first starts a program that makes thesis.nls from thesis.nlo, as with
  `\immediate\write18{makeindex thesis.nlo -s nomencl.ist -o thesis.nls}` in the preamble. It then writes
  thesis.nlo and reads thesis.nls. With test/tex.sh's commands, that's `\shell{cp thesis.nlo thesis.nls}`,
  `Text`, `\write{thesis.nlo}{Radius}` and `\input{thesis.nls}`. Let it settle, and change `Radius` to
  `Diameter`.
- Right: the PDF says `Diameter`, as it does after `--fresh`. The helper files hadn't stopped changing, and
  NOTES.md's rule 1 allows no text from an earlier version. README.md's limit on unread helpers is about
  write-once files, and this one is written in every pass.
- Seen: `thesis.pdf is ready, after 1 pass.` and exit 0, but the PDF and its copy say `Radius`. A restart
  says `up to date`. A watcher does the same.

**2. `--copy` overwrites a figure that LaTeX records reading, if it's in an ignored folder.**
- Input: the thesis reads /elsewhere/fig.pdf by its full path. Run it with
  `--once --ignore /elsewhere --copy /elsewhere/fig.pdf`. It takes a slip in PATH, but that's what the
  check is for.
- Right: `Not copied`, with the figure intact, as happens without `--ignore`. README.md says that "a file
  that the thesis reads is never replaced", and NOTES.md adds "wherever it is". No limit covers this.
- Seen: `Copied to` and exit 0. The figure is lost, and the thesis is in its place.

**3. A thesis that writes its own database never gets a PDF.**
- Input: thesis.tex alone, with `\begin{filecontents}{refs.bib}`, a citation and `\bibliography{refs}`. So a
  pass reads refs.bib if it's there, and otherwise writes it.
- Right: exit 0 with the bibliography, which LaTeX, BibTeX and LaTeX give by hand.
- Seen: LaTeX, BibTeX, LaTeX, and then BibTeX again, which fails with `I couldn't open database file
  refs.bib`. Exit 1 and no PDF, every time, and with `--fresh`. Biber fails in the same way. If the file is
  the index's style, thesis.mst, it exits with 3 and reports `missing -> there -> missing`.

**4. A sound thesis "will never settle" if LaTeX runs MakeIndex itself, with a style.**
- Input: each pass writes thesis.idx, starts `makeindex -s my.ist thesis.idx` and reads thesis.ind, as
  imakeidx does with `options=-s my.ist`. Let it settle with one `\index{circle}`. Add a second on the same
  page, so that thesis.idx changes, but the index and thesis.aux don't.
- Right: exit 0 with the new text. The same sources settle in three passes with `--fresh`.
- Seen: `thesis.tex will never settle: pass 3 would repeat pass 1.`, naming thesis.ind, and exit 3 with the
  old PDF. A restart and a further edit to the text each gave the same report.

**5. Two documents in one folder typeset each other forever.**
- Input: watch thesis.tex and slides.tex in one folder. Each has a figure that a started program converts, as
  for any .eps file, and each PDF has its time of creation in it, as pdfTeX's do. Save nothing.
- Right: each settles and goes idle, as they do if each ignores the other's PDF. By NOTES.md's rule 5, what
  the tools write is never taken for a save.
- Seen: in 30 s each ran LaTeX 60 times and said `is ready` 28 or 29 times, and was still going. No line
  names the cause. One such document does it alone if her folder has a link `latest.pdf -> thesis.pdf`.

**6. `--once` never ends if thesis.pdf is a link into a missing folder.**
- Input: `ln -s out/x.pdf thesis.pdf`, with no folder out.
- Right: an error and exit 2, as for a link that leaves her folder. README.md rules the link out.
- Seen: `Starting again, since ./thesis.pdf was removed.`, over and over until it was stopped.

### For the owner to decide
I saw each of these. The first three are gaps that README.md or NOTES.md names.
- **A shared folder that hangs holds back thesis.pdf,** against the ticket's second "must hold". It's wider
  than open question 2 says: the wait comes before LaTeX starts, and with `--once` too. With each call on
  PATH delayed by 3 s, LaTeX began after 24 s and the PDF came after 43 s.
- **`--copy` destroys a figure that's named by mistake,** if it was just added or only a started program
  reads it (open question 1). It says `Copied`, and keeps no backup.
- **`--copy outbox/draft.pdf` never works if outbox is a link to the shared folder.** It also prints a long
  message about package.stet, which is no use to her.
- **Some edits are missed, with `up to date` said of the old text,** in ways that she may not see in
  README.md's limits: a database named as `~/library`, or by a pattern in a folder's name such as
  `/papers/*/refs.bib`, and a step's input that's a folder or `data/*.csv`, which is accepted and never seen.
- **A file with the time in it never settles, even if each pass writes it before reading it,** as pdfx does
  with pdfa.xmpi for PDF/A. It gives up after 20 passes, though no pass can affect the next.
- **Files that the tools aren't given are left out with no word,** if the thesis can do without them: another
  document's .aux file (for xr), a thesis.bbl that has no database, and a path such as ../local.tex.
- **Making a folder doesn't wake a watcher** whose pass failed for want of it.
- **`settle thesis.tex | tee build.txt` gives no PDF** once a started program has written a file. Each line
  that it prints stops the pass, though it does name build.txt.

The limits that the owner has already accepted were as README.md says, where I tried them: entries that cite
each other, a started program's outside data, hidden files, an old thesis.glo, an outside file that each pass
rewrites, and a folder that's moved away and back.
