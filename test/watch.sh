#!/bin/sh
# The built program, $PROGRAM, left watching, with real saves, processes and signals.
. "$(dirname "$0")/common.sh"

# Saves a document whose pass never ends, and sets `hung` to a process that the pass has started.
hang() {
  rm -f "$TOP/hung"
  lines '\hang' > thesis.tex
  wait_for test -s "$TOP/hung"
  hung=$(cat "$TOP/hung")
}

lines Coxeter > ../library.bib
ln -s ../library.bib refs.bib
lines One > chapter.tex
lines '\input{chapter.tex}' '\cite{a}' '\bibliography{refs}' > thesis.tex

# Its output goes to a file in the folder that it watches, which mustn't set it off.
ln -s thesis/settle.out "$TOP/out"
start_watcher
wait_for pdf_is 'One Coxeter'
touch thesis.tex chapter.tex
sleep 1
expect_ran 'pdflatex bibtex pdflatex'

# A save by renaming, and one that keeps the file's size and its time.
lines Two > .new; mv .new chapter.tex
wait_for pdf_is 'Two Coxeter'
lines Six > ../new; touch -r chapter.tex ../new; cp -p ../new chapter.tex
wait_for pdf_is 'Six Coxeter'
expect_ran 'pdflatex pdflatex'

# The system doesn't report this one, which is behind a link. Without the pause, the scan that the
# watcher's own output sets off would find it.
sleep 1
lines Hilbert > ../library.bib
wait_for pdf_is 'Six Hilbert'
expect_ran 'bibtex pdflatex'

# Half of a slow save typesets well, but isn't shown.
exec 3> chapter.tex
lines First >&3
wait_for grep -q 'Waiting for chapter.tex' "$TOP/out"
pdf_is 'Six Hilbert' || fail "half of a save was shown"
lines Second >&3
exec 3>&-
wait_for pdf_is 'First Second Hilbert'

# A save stops a pass, along with all that the pass has started.
hang
lines Mended > thesis.tex
wait_for pdf_is Mended
is_gone "$hung" || fail "a process outlived its pass"

hang
stop_watcher
is_gone "$hung" || fail "a process outlived the watcher"
pdf_is Mended || fail "the document was replaced"

# Once her folder has moved, no more saves are reported, so it has to stop.
lines Moving > thesis.tex
rm refs.bib
start_watcher
wait_for pdf_is Moving
mv ../thesis ../moved
wait_for is_gone $watcher
expect_watcher_exit 2
