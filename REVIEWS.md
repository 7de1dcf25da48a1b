# Reviews
Bugs 1 to 4, 7 and 11 have since been mended. README.md's limits give the other findings.

## 2027-01-08, of 8d2bd22
I ran the built program with stand-ins for the TeX tools, as there's no real TeX here. They use the same
files, and their "PDF" is text. So each input below says what a pass does. The packages that it names do
that as far as I know, but weren't run.

These were all right: twenty odd paths for `--copy` (loops, a full disk, long and non-UTF-8 names, her own
folder), a shared folder that's replaced or relinked under a watcher, a kill during a pass or during a copy
of 300 MB, 150 quick saves with .settle and the copy being removed, and odd names and links in her folder.
Steps slow down as the folder grows: 300 quick ones took 5 s, or 32 s beside 5,000 files, on the first run.

### Bugs, worst first
**1. Old text is shown as ready, if a started program reads a helper that LaTeX only writes.**
- Input: each pass first starts a program that makes thesis.nls from thesis.nlo, as with
  `\immediate\write18{makeindex thesis.nlo -s nomencl.ist -o thesis.nls}` in the preamble. It then writes
  thesis.nlo and reads thesis.nls. With test/tex.sh's commands, that's `\shell{cp thesis.nlo thesis.nls}`,
  `Text`, `\write{thesis.nlo}{Radius}` and `\input{thesis.nls}`. Let it settle, and change `Radius` to
  `Diameter`.
- Right: the PDF says `Diameter`, as it does after `--fresh`. The helper files hadn't stopped changing, and
  NOTES.md's rule 1 allows no text from an earlier version. README.md's limit on unread helpers is about
  write-once files, and this one is written in every pass.
- Seen: `thesis.pdf is ready, after 1 pass.` and exit 0, but the PDF and its copy say `Radius`. A restart
  says `up to date`. A watcher does the same.

**2. `--copy` overwrites a figure that LaTeX records reading, if it's in an ignored folder.**
- Input: the thesis reads /elsewhere/fig.pdf by its full path. Run it with
  `--once --ignore /elsewhere --copy /elsewhere/fig.pdf`. It takes a slip in PATH, but that's what the
  check is for.
- Right: `Not copied`, with the figure intact, as happens without `--ignore`. README.md says that "a file
  that the thesis reads is never replaced", and NOTES.md adds "wherever it is". No limit covers this.
- Seen: `Copied to` and exit 0. The figure is lost, and the thesis is in its place.

**3. A thesis that writes its own database never gets a PDF.**
- Input: thesis.tex alone, with `\begin{filecontents}{refs.bib}`, a citation and `\bibliography{refs}`. So a
  pass reads refs.bib if it's there, and otherwise writes it.
- Right: exit 0 with the bibliography, which LaTeX, BibTeX and LaTeX give by hand.
- Seen: LaTeX, BibTeX, LaTeX, and then BibTeX again, which fails with `I couldn't open database file
  refs.bib`. Exit 1 and no PDF, every time, and with `--fresh`. Biber fails in the same way. If the file is
  the index's style, thesis.mst, it exits with 3 and reports `missing -> there -> missing`.

**4. A sound thesis "will never settle" if LaTeX runs MakeIndex itself, with a style.**
- Input: each pass writes thesis.idx, starts `makeindex -s my.ist thesis.idx` and reads thesis.ind, as
  imakeidx does with `options=-s my.ist`. Let it settle with one `\index{circle}`. Add a second on the same
  page, so that thesis.idx changes, but the index and thesis.aux don't.
- Right: exit 0 with the new text. The same sources settle in three passes with `--fresh`.
- Seen: `thesis.tex will never settle: pass 3 would repeat pass 1.`, naming thesis.ind, and exit 3 with the
  old PDF. A restart and a further edit to the text each gave the same report.

**5. Two documents in one folder typeset each other forever.**
- Input: watch thesis.tex and slides.tex in one folder. Each has a figure that a started program converts, as
  for any .eps file, and each PDF has its time of creation in it, as pdfTeX's do. Save nothing.
- Right: each settles and goes idle, as they do if each ignores the other's PDF. By NOTES.md's rule 5, what
  the tools write is never taken for a save.
- Seen: in 30 s each ran LaTeX 60 times and said `is ready` 28 or 29 times, and was still going. No line
  names the cause. One such document does it alone if her folder has a link `latest.pdf -> thesis.pdf`.

**6. `--once` never ends if thesis.pdf is a link into a missing folder.**
- Input: `ln -s out/x.pdf thesis.pdf`, with no folder out.
- Right: an error and exit 2, as for a link that leaves her folder. README.md rules the link out.
- Seen: `Starting again, since ./thesis.pdf was removed.`, over and over until it was stopped.

### For the owner to decide
I saw each of these. The first three are gaps that README.md or NOTES.md names.
- **A shared folder that hangs holds back thesis.pdf,** against the ticket's second "must hold". It's wider
  than open question 2 says: the wait comes before LaTeX starts, and with `--once` too. With each call on
  PATH delayed by 3 s, LaTeX began after 24 s and the PDF came after 43 s.
- **`--copy` destroys a figure that's named by mistake,** if it was just added or only a started program
  reads it (open question 1). It says `Copied`, and keeps no backup.
- **`--copy outbox/draft.pdf` never works if outbox is a link to the shared folder.** It also prints a long
  message about package.stet, which is no use to her.
- **Some edits are missed, with `up to date` said of the old text,** in ways that she may not see in
  README.md's limits: a database named as `~/library`, or by a pattern in a folder's name such as
  `/papers/*/refs.bib`, and a step's input that's a folder or `data/*.csv`, which is accepted and never seen.
- **A file with the time in it never settles, even if each pass writes it before reading it,** as pdfx does
  with pdfa.xmpi for PDF/A. It gives up after 20 passes, though no pass can affect the next.
- **Files that the tools aren't given are left out with no word,** if the thesis can do without them: another
  document's .aux file (for xr), a thesis.bbl that has no database, and a path such as ../local.tex.
- **Making a folder doesn't wake a watcher** whose pass failed for want of it.
- **`settle thesis.tex | tee build.txt` gives no PDF** once a started program has written a file. Each line
  that it prints stops the pass, though it does name build.txt.

The limits that the owner has already accepted were as README.md says, where I tried them: entries that cite
each other, a started program's outside data, hidden files, an old thesis.glo, an outside file that each pass
rewrites, and a folder that's moved away and back.

## 2027-01-08, a second review, of 6dba2b1
The code is the same, and so is the method, with stand-ins for TeX. I looked where the first review didn't, and
number the bugs on from its own. Inputs with backslashes use test/tex.sh's commands.

I ran 600 random histories of up to nine versions, which mixed steps, write-once files, converted figures, a
bibliography, an index and her own copies of helpers. Each result was compared with a build from nothing, and,
without write-once files, with running the tools by hand. None gave a stale PDF. They found bug 11, and the
accepted limit on an old thesis.glo.

These were all right: `nohup`, a detached program that's running when the watcher is killed, folders that are
renamed or swapped under a watcher, odd names for the main file, a steps file from Windows, a cycle through a
step, and a link in place of the work folder. So were 20,000 labels, 300 chapters, 3,000 outside files and
30,000 sources, in about 5 s at most. 1,000 quick steps took 20 s. I didn't try Biber or read-only places.

### Bugs, worst first
**7. An old figure is shown as ready, if its converter keeps a record of what it last converted.**
- Input: each pass starts a script that converts the figure if it has changed, and then notes what it saw:
  `\shell{cmp -s f.eps f.last || cp f.eps f.pdf; cp f.eps f.last}` and `\input{f.pdf}`. f.eps says `Old`, and
  she has run LaTeX by hand once, so her folder has f.pdf and f.last. Let it settle, and save `New` in f.eps.
- Right: the PDF says `New`, as it does after one pass by hand. NOTES.md's rule 1 allows no text from an earlier
  version. No limit covers this, since the script writes files in the copy, and its data is in her folder.
- Seen: `thesis.pdf is ready, after 3 passes.` and exit 0, but the PDF and its copy say `Old`. A restart says
  `up to date`, and `--fresh` and a watcher give `Old` too. If she has never run LaTeX by hand, the figure is
  missing from the last pass. So the PDF is "ready" without it, or, if LaTeX requires it, there's never a PDF.

**8. A path that goes up from a linked folder reads the wrong file.**
- Input: `paper` is a link to ../papers/one, and the thesis has `\input{paper/../macros.tex}`, as when it imports
  a paper that shares macros with her others. ../papers/macros.tex says `Paper`, and her own macros.tex says `Mine`.
- Right: the PDF says `Paper`, as it does by hand. README.md says that links are followed, and offers a link as
  the way to reach a file outside her folder.
- Seen: `thesis.pdf is ready` and exit 0, and the PDF says `Mine`. A link that leads back up, such as
  `ch/top -> ..`, isn't followed either: `ch/top/macros.tex` isn't found, though it is by hand.

**9. Glossary entries that refer to each other stay after their last use is removed.**
- Input: a step makes thesis.gls from thesis.glo. Printing the entry for circle notes a use of radius in
  thesis.glo, and the other way round, as `\gls` does in a description. The text uses circle. Let it settle, and
  remove that use.
- Right: the PDF has neither entry, as after `--fresh`. NOTES.md's rules 1 and 8 allow nothing from an earlier
  version, and they and README.md only excuse a bibliography. The owner may prefer to widen that limit.
- Seen: `thesis.pdf is ready, after 1 pass.` and exit 0, with both entries. They outlast further edits.

**10. It waits forever for itself, if its errors go to a file in her folder.**
- Input: `settle thesis.tex --once 2> errors.txt`, on a thesis with a converted figure, such as
  `\shell{test -f f.pdf || cp f.eps f.pdf}` and `\input{f.pdf}`.
- Right: the PDF and exit 0, as with `> out.txt 2>&1`. NOTES.md says that the file that the program's output goes
  to isn't a source.
- Seen: `Waiting for errors.txt, which another program is still writing.`, and no PDF when I stopped it after a
  minute. A watcher does the same. With `> out.txt 2> errors.txt`, nothing shows on the terminal.

**11. Removing her old copy of a database that LaTeX writes makes a sound thesis fail.**
- Input: `\write{refs.bib}{Coxeter}`, `\cite{a}` and `\bibliography{refs}`, with an old refs.bib in her folder.
  Let it settle, and remove that file. Unlike in bug 3, each pass writes it, and none reads it.
- Right: exit 0 with the bibliography, as with `--fresh`. NOTES.md says that the next pass finds no file, and
  that pass would write it.
- Seen: BibTeX alone is run, and fails for want of refs.bib. It exits with 1, with no second try, and so does a
  restart.

**12. A watcher misses a save through a hard link that was made while it was idle.**
- Input: watch a settled thesis with no links. Run `ln thesis.tex ../other.tex`, and then `echo Two > ../other.tex`.
- Right: the PDF says `Two`. By NOTES.md, her last save is always built, and a folder with a hard link is scanned
  every second.
- Seen: nothing for 30 s. It was only built once I added another file to her folder.

### For the owner to decide
I saw each of these.
- **A bibliography for each chapter, as with chapterbib, fails even with a step for each.** BibTeX is still run
  on thesis.aux, and my stand-in refuses a second `\bibdata`, as BibTeX does. Adding the step
  `thesis.bbl : thesis.aux : touch thesis.bbl` gets round it, but README.md doesn't say so.
- **A file outside her folder isn't noticed when it first appears.** If the thesis reads it only when it's there,
  by a full path, a restart says `up to date` of the PDF without it. If the thesis needs it, the watcher stays
  failed. NOTES.md only mentions a missing package.
- **An edit to a figure is missed if her folder has its last conversion,** and the converter writes nothing while
  that's current. It says `up to date`. That's the accepted limit on a program that writes no file, but one run
  by hand is enough to bring it on.
- **An unrelated file that's held open for writing holds back the PDF,** such as a spreadsheet, once a figure has
  been converted. It does name the file.
- **`--copy Smith.pdf` can be refused from then on, if a step's pattern matches it,** as `%.png : %.pdf` does. One
  run without the option is enough for the old draft to count as "one of the document's sources".
