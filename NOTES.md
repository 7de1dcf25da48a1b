# Notes
The words are README.md's, and "you" are the thesis's author.

## Rules that must always hold
1. The PDF is replaced only by a run that succeeded and settled, on one version of your sources, wherever they
   are. You never see half of one.
2. Apart from `\includeonly` and README.md's limits, a PDF that's called ready or up to date has nothing from
   an earlier or an undone version, or from a file that only such a version would write. Within those limits,
   it lacks nothing that `--fresh` would give it.
3. Whatever a step gave the PDF was made by its present command, from its listed files as they finally
   settled.
4. A tool runs only if the contents of its inputs differ from those of its last good run, or what it made is
   gone, and no step repeats its last good run. So a restart on a settled thesis, with nothing changed, runs
   nothing.
5. When the helper files return to an earlier unsettled state, the loop stops, and you're told which files and
   references keep flipping.
6. Nothing later reads what a failed or stopped pass or step wrote, or any step's unlisted files.
7. Within README.md's limits, your last save is always built, and what the tools write is never taken for a
   save.
8. Within README.md's limits, a thesis never fails for want of a database or a style that it writes itself.
9. Your sources are never changed, even those that LaTeX overwrites. Nor does `--copy` replace a file that the
   settled thesis is known to read, whatever you ignore.
10. Two instances of the program never work on one document: one of them exits with 2.
11. No step starts without `--shell`.
12. All that's ever put at `--copy`'s path is a whole PDF that thesis.pdf has had, even after a kill. An error
    in writing it never holds back thesis.pdf or ends a watcher.

## Other rules
### Sources and inputs
- These aren't sources, and the tools don't see them: hidden files, editors' backups, any `.aux` file, the
  file that the program's standard output goes to, and what the tools would name after the main file, such as
  thesis.toc, thesis.bbl and thesis.pdf.
- In the work folder your files have their permissions and times, except that none is read-only or in the
  future. Changing only those runs nothing. Only you can enter that folder.
- A new file in your folder runs LaTeX once, since TeX doesn't record what it looked for and didn't find. It
  also stops the pass that's running.
- A file that LaTeX reads by a full path, and a database or a style that isn't at the path given, count as
  every source with that file name, in any folder and in upper or lower case.
- A pattern in a database's full path stands for each .bib file in its folder.
- A file outside the work folder isn't an input if any pass of the run records writing it.
- `--ignore` takes a relative path below your folder, or a full path that isn't in it. `--latex` and `--shell`
  take a name, or a full path outside it. Any other is refused. The wrapper itself isn't an input.
- A full path is ignored however the thesis spells it. It may be a folder above yours, but your own files, and
  the links among them, are still inputs. Once a full path is no longer ignored, each tool runs again, though
  no step does.

### Watching
- Work begins once your folder has been quiet for 200 ms, or after 2 s if it never is.
- If the last scan of your folder found a link, symbolic or hard, it's also scanned every second.
- An idle watcher notices a change to an input outside your folder within two seconds. If one is removed, its
  return is noticed too.
- A pass is thrown away even for a save that changed nothing, if it read that file outside the work folder.
  Moving a folder or a symbolic link that the file's path names counts as a save.
- A result is held back while a file that it read is open for writing, and no step starts while thesis.steps
  is. Linux only tells that of your own files on a local disk.
- A pass has no time limit. One that hangs is stopped by a save or by Ctrl-C.
- If .settle is removed, any work in hand begins again. A PDF that's removed comes back within two seconds,
  if your present sources have settled. There's no message for that, so `--copy` doesn't write it again.
- A pass after which files are missing from the work folder only counts once no more have gone for 250 ms,
  since .settle may be half removed.
- An instance that finds no lock file waits two seconds if another is running in your folder, so that a
  watcher can take its lock back. A watcher that finds its lock taken exits with 2.

### Helpers and the usual tools
- The bibliography and the index are named after the main file, and the index's style is thesis.mst. BibTeX
  isn't run until there's a citation. A bibliography or an index goes when nothing asks for it.
- While LaTeX's own pass makes thesis.ind or thesis.bbl, the databases and the style that the thesis names
  count as LaTeX's inputs. Once it stops, that file goes, and the usual tool makes its own.
- `\includeonly` keeps the other chapters' references from an earlier run. Their `.aux` files are those that
  the main one names. Any other `.aux` file is an ordinary helper.
- A helper is dropped if you make a folder with its name, or a file with its folder's name.
- What LaTeX wrote over a source lasts across saves and restarts. Removing your file counts as a change, so the
  next pass finds none. If LaTeX doesn't read that file, your change only runs LaTeX once a step or another
  tool is to read it, or if every source counts as an input.
- When a helper goes because the thesis has stopped writing it, write-once files are made again too. The
  passes until then count toward `--max-passes`, but not toward a cycle.
- A build that an earlier release remembered has each tool run again, from the helpers that LaTeX read, if
  that release didn't record enough to vouch for it.

### Write-once files
- A write-once file is made again after any edit that runs LaTeX, even one to the bibliography alone. While
  there's such a file, every source that the run's earlier passes read counts as an input too, since it may
  have been made from those.
- When one is made again because the other helpers settled differently, so are any that were made after it.
  Other write-once files don't count among those helpers. One that LaTeX doesn't read only counts the first
  time, and not if the last pass changed it, since it may have the time in it.
- The first time that they're made again has `--max-passes` runs of its own. Any later time counts all the
  runs so far. Across those times, only making them again from the same helpers is a cycle.
- One that's a database, a style or a step's input is kept even if LaTeX doesn't open it.

### Started programs
- A started program counts as having written a file even if the contents are the same, the pass fails, or
  LaTeX read the file and it's gone again. The helpers only count as inputs after a good pass, and so do the
  steps' outputs.
- It takes one more pass to find that a helper has the time in it. That's found afresh once write-once files
  are made again, or a helper goes because the thesis has stopped writing it. A cycle's report doesn't name
  such a helper.
- A pass that's thrown away, to be run without a converter's note, isn't reported, even if it failed.

### Failures and reports
- A run that settles without any pages has failed.
- If LaTeX fails in an attempt that began with old helpers, there's a second try with none. The same goes for
  another tool that fails while LaTeX still needs a pass, and for a refusal of the steps that may be due to
  those helpers. A tool that's killed isn't tried again. If the second try succeeds under `\includeonly`, it
  names the chapters whose references it lost, and says to typeset them again.
- If BibTeX or Biber fails while a database is missing from your folder, on a try that began with no helpers,
  it's run once more after LaTeX has settled, since a later pass may write that.
- After a failure or a cycle, a watcher waits for a new file, or an edit to one that was read. After
  installing a missing package, restart it.
- A document that keeps changing without returning to an earlier state is given up on when a tool has run
  `--max-passes` times, 20 by default. The report then has what changed in the last two passes, apart from a
  file that's gone and no longer read.
- A cycle's report names the files and references that change within the cycle, and none that only changed on
  the way there. A chapter's labels are undefined while the thesis doesn't include it. A label that keeps its
  number and page is shown as it's written.
- For a source that LaTeX overwrites, a report shows the values that the passes found, including your own.

### Steps
- A line also breaks the form if it has no command, or more than one `%` in its first input. With none there,
  a `%` is an ordinary character. A comment may be indented.
- A line with no pattern is refused for a shared output or a circle even while it doesn't apply. A pattern is
  judged by the steps that it gives. A refusal is printed like any other report.
- A file counts as made by a line if any input of its step was. Your own file of that name isn't matched
  either, since it's hidden.
- An input that can never be a source, such as an .aux file or thesis.idx, counts as a helper even while it's
  missing. A step that reads thesis.bbl or thesis.ind runs after the usual tools, and the others before.
- A step replaces BibTeX, Biber or MakeIndex only while it applies.
- The folders of a step's outputs are made for it. An output has to be a regular file, and one that's
  executable stays so. What LaTeX writes over an output isn't kept.
- Moving a line, or putting its names in another order, runs nothing. Nor does another `--shell`.
- A step that depends only on your sources is stopped by a save that changes its line or its inputs, or those
  of a step that feeds it, or that has the steps refused. After any other it finishes, and its run is kept.
  If it fails, there's no second try. Other steps are stopped, and tried again, as BibTeX is.
- A watcher keeps each step's last good run until the thesis settles without that step.

### `--copy`
- The file at that path counts as read by the thesis wherever it is, even if it's a cache.
- Otherwise it isn't a source, however the path is spelled and whichever links in your folder lead to it. But
  the tools do see a file that's there at the start and differs from thesis.pdf, until a build has settled
  without reading it. That's how a figure is told from an old draft.
- A symbolic link at that path is followed, and stays, within README.md's limits. An older file keeps its
  permissions, and one that you may not write isn't replaced.
