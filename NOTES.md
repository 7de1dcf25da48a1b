# Notes

## Open questions
1. The ticket says that a thesis never fails for want of a database or a style that it writes itself. Two
   cases still do, and README.md's limits give them. Should every BibTeX failure cost another pass of LaTeX,
   to cover them?
   - She removes her own database, and the thesis only checks for that file without opening it. That looks
     just like removing one that nothing writes, which is reported with no pass.
   - A BibTeX style is only written by a later pass. That looks just like a style that's found by a search
     path.

## Rules that must always hold
1. The PDF that I'm looking at is replaced only by a run that succeeded and settled, on one version of my
   sources, wherever they are. I never see half of one. Within README.md's limits, one that's called ready
   or up to date has nothing from an earlier or an undone version, and lacks nothing that `--fresh` would
   give it.
2. A tool runs only if the contents of its inputs differ from those of its last good run, or what it made is
   gone.
3. When the helper files return to an earlier unsettled state, the loop stops, and I'm told which
   files and references keep flipping.
4. Nothing that a failed or stopped pass wrote is ever read by a later one.
5. Within README.md's limits, my last save is always built, and what the tools write is never taken for
   a save.
6. My sources are never changed, even those that LaTeX overwrites.
7. A restart on a settled thesis, with nothing changed, runs no tool.
8. Apart from `\includeonly` and README.md's limits, the PDF is never made from a file that only an earlier
   version of my sources would write.
9. Two copies never work on one document: one of them exits with 2.
10. Whatever a step gave the PDF was made by its present command, from its listed files as they finally
    settled.
11. No step starts without `--shell`, or repeats its last good run.
12. No later tool reads what a failed or stopped step wrote, or any step's unlisted files.
13. All that's ever put at `--copy`'s path is a whole PDF that thesis.pdf has had, even after a kill.
14. An error in writing the copy of the PDF never holds back thesis.pdf or ends a watcher.
15. `--copy` never replaces a file that the settled thesis is known to read, whatever I ignore.
16. A thesis never fails for want of a database or a style that it writes itself, apart from open question 1.

## Other rules
- The tools are LaTeX, with BibTeX or Biber, MakeIndex, and the steps in thesis.steps.
- `\includeonly` keeps the other chapters' references from an earlier run. Their `.aux` files are
  those that the main one names. Any other `.aux` file is an ordinary helper.
- A document that keeps changing without returning to an earlier state is given up on when a tool has
  run `--max-passes` times, 20 by default.
- A cycle's report names the files and references that change within the cycle, and none that only
  changed on the way there. A chapter's labels are undefined while the thesis doesn't include it. A label
  that keeps its number and page is shown as it's written. When the passes run out, the report has what
  changed in the last two, apart from a file that's gone and no longer read.
- These aren't sources, and the tools don't see them: hidden files, editors' backups, any `.aux` file, the
  file that the program's standard output goes to, and what the tools would name after the main file, such as
  thesis.toc, thesis.bbl and thesis.pdf.
- The copies have her files' permissions and times, except that none is read-only or in the future.
  Changing only those runs nothing. Only she can enter the folder that they're in.
- A helper is dropped if she makes a folder with its name, or a file with its folder's name.
- If LaTeX overwrites a source, such as an old thesis.loa, work goes on from what the good passes wrote
  there, across saves and restarts. If she changes her copy, the next pass finds that. Removing it
  counts as a change, so the next pass finds no file. A report shows the values that the passes found
  there, including her own. If LaTeX doesn't read that file, her change only runs LaTeX once a step or another
  tool is to read it, or if every source counts as an input.
- A file that LaTeX reads by a full path, and a database or a style that isn't at the path given, count
  as every source with that file name, in any folder and in upper or lower case.
- A new file in her folder runs LaTeX once, since TeX doesn't record what it looked for and didn't find. It
  also stops the pass that's running, so there's no PDF while files keep arriving. Each "Starting again"
  line names one file that caused it.
- Work begins once her folder has been quiet for 200 ms, or after 2 s if it never is.
- If the last scan of her folder found a link, symbolic or hard, it's also scanned every second.
- A result is held back while a file that it read is open for writing. Linux only tells that of her
  own files on a local disk.
- After a failure or a cycle, the next attempt begins from the last settled helper files. It waits for
  a new file, or an edit to one that was read. After installing a missing package, restart the watcher.
- If LaTeX fails in an attempt that began with old helper files, it's tried once more with none. The same
  goes for another tool that fails while LaTeX still needs a pass. One that's killed isn't tried again.
  If that succeeds under `\includeonly`, it names the chapters whose references it lost, and says to
  typeset them again.
- If BibTeX or Biber fails while a database is missing from her folder, on a try that began with no helper
  files, it's run once more after LaTeX has settled, since a later pass may write that.
- A database, a style or a step's input that LaTeX only writes if it's missing is kept even if LaTeX doesn't
  open it.
- While LaTeX's own pass makes thesis.ind or thesis.bbl, the usual tool isn't run, and the databases and the
  style that the thesis names count as LaTeX's inputs. Once it stops, that file goes, and the usual tool
  makes its own.
- BibTeX isn't run until there's a citation. A bibliography or an index goes when nothing asks for it.
- A file that LaTeX writes only if it's missing, such as a converted figure, is made again after any
  edit that runs LaTeX, even one to the bibliography alone. While there's such a file, every source
  that the run's earlier passes read counts as an input too, since it may have been made from those.
- Such a file reaches the PDF only if the pass that made it found the other helper files as they finally
  settled. Otherwise it's made again, along with any that were made after it. Files of its own kind don't
  count among those helpers. One that LaTeX doesn't read only counts the first time, and not if the last
  pass changed it, since it may have the time in it.
- If a pass doesn't make such a file of a started program's again, and those programs have left files that
  LaTeX doesn't read, the pass is thrown away and run again without them. That isn't reported, even if it
  failed, and doesn't count toward `--max-passes`.
- The first time that they're made again has `--max-passes` runs of its own. Any later time counts all the
  runs so far. Across those times, only making them again from the same helper files is a cycle.
- If the document stops writing a file but still reads it, LaTeX runs again, and finds her own copy or
  no file. Files that are written only if they're missing are then made again too. The passes until
  then count toward the limit, but not toward a cycle.
- A build that an earlier release remembered has each tool run again, from the helper files that LaTeX read.
  Those releases didn't record enough to vouch for it.
- The bibliography and the index are named after the main file. The index's style is thesis.mst.
- If a program that LaTeX started has written a file in the copy, even with the same contents or in a pass
  that fails, every source counts as an input. That includes a file that LaTeX read and that's gone again.
- After a good pass in such an attempt, so does every helper, apart from one that's taken to have the time
  in it. That takes one more pass to find out, and is found out afresh once write-once files are made again
  or a leftover is dropped. A cycle's report doesn't name it.
- Every regular file that LaTeX records reading is an input, wherever it is, and so is a database or a
  style that's named by a full path. A pattern there stands for each .bib file in its folder. An idle
  watcher notices a change to one within two seconds. If one is removed, its return is noticed too.
- A pass counts only if no file that it read past the copy was saved while it ran, even if the save was
  undone or changed nothing. Moving a folder or a symbolic link that its path names counts as a save.
- A file outside the copy that any pass of the run records writing, such as a font cache, isn't an input.
- `--ignore` takes a relative path below her folder, or a full path that isn't in it. `--latex` and
  `--shell` take a name, or a full path outside it. Any other is refused. The wrapper itself isn't an input.
- A full path is ignored however the thesis spells it. It may be a folder above hers, but her own files, and
  the links among them, are still inputs. Once a full path is no longer ignored, each tool but her
  steps runs again.
- A watcher outlasts the removal of .settle, and begins any work in hand again. If her present sources
  have settled, a PDF that's removed comes back within two seconds, with no tool run.
- A pass after which files are missing from the copy only counts once no more have gone for 250 ms, since
  .settle may be half removed.
- A copy that finds no lock file waits two seconds if another is running in her folder, so that a watcher
  can take its lock back. A watcher that finds its lock taken exits with 2.
- A pass has no time limit. One that hangs is stopped by a save or by Ctrl-C.
- A run that settles without any pages has failed.

## Other rules for steps
- A line also breaks the form if it has no command, or more than one `%` in its first input. With none
  there, a `%` is an ordinary character. A comment may be indented.
- A line with no pattern is refused for a shared output or a circle even while it doesn't apply. A pattern
  is judged by the steps that it gives. A refusal is printed like any other report.
- If a refusal may be due to an earlier version's helpers, there's a second try without them.
- A file counts as made by a line if any input of its step was. Her own file of that name isn't matched
  either, since it's hidden.
- An input that can never be a source, such as an .aux file or thesis.idx, counts as a helper even while
  it's missing. A step that reads thesis.bbl or thesis.ind runs after the usual tools, and the others before.
- A step replaces BibTeX, Biber or MakeIndex only while it applies.
- The folders of a step's outputs are made for it. An output has to be a regular file, and one that's
  executable stays so. What LaTeX writes over an output isn't kept.
- Moving a line, or putting its names in another order, runs nothing. Nor does another `--shell`.
- A step that depends only on her sources is stopped by a save that changes its line or its inputs, or those
  of a step that feeds it, or that has the steps refused. After any other it finishes, and its run is kept.
  If it fails, there's no second try. Other steps are stopped, and tried again, as BibTeX is.
- A watcher keeps each step's last good run until the thesis settles without that step.
- No step starts while thesis.steps is open for writing.
- Once a program that LaTeX started has written a file, the steps' outputs count as LaTeX's inputs too.

## Other rules for `--copy`
- The file at that path is never replaced if the settled build is known to have read it, wherever it is, even
  if it's ignored or a cache. That's reported as `Not copied`, and thesis.pdf is still made.
- Otherwise it isn't a source, however the path is spelled and whichever links in her folder lead to it. So
  writing, changing or removing it runs nothing, even if every source counts as an input.
- The tools do see a file that's there at the start and differs from thesis.pdf, until a build has settled
  without reading it. That's how a figure is told from an old draft.
- A symbolic link at that path is followed, and stays, within README.md's limits. An older file keeps its
  permissions, and one that she may not write isn't replaced.
- A thesis.pdf that's put back after a removal has no message, so it isn't copied again.
