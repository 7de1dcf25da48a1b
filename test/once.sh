#!/bin/sh
# Single runs of the built program, $PROGRAM, with real files and processes.
. "$(dirname "$0")/common.sh"

# The bibliography is linked in from outside, and the folder has things that can't be copied.
lines Coxeter > ../library.bib
ln -s ../library.bib refs.bib
ln -s . again
mkfifo pipe
mkdir chapters
lines '\newpage' '\label{end}' > 'chapters/nine points.tex'
lines odd > "$(printf 'not\377utf8')"
lines '\pageref{end}' '\cite{a}' '\input{chapters/nine points.tex}' '\bibliography{refs}' > thesis.tex
expect_exit 0
pdf_is 'page 2 Coxeter' || fail "the document is wrong"
expect_ran 'pdflatex bibtex pdflatex'

lines Broken '\error' > thesis.tex
expect_exit 1
grep -q 'Undefined control sequence' "$TOP/out" || fail "the error wasn't shown"

lines Flips '\breakiffirst{pappus}' '\label{pappus}' > thesis.tex
expect_exit 3
grep -q 'pappus: 1 on page 1 -> 1 on page 2 -> 1 on page 1' "$TOP/out" || fail "the reference wasn't named"
pdf_is 'page 2 Coxeter' || fail "the document was replaced"

# LaTeX overwrites a file of hers that's linked in from outside, and later stops writing it.
lines hers > ../values.tex
ln -s ../values.tex values.tex
lines '\write{values.tex}{made}' '\input{values.tex}' > thesis.tex
expect_exit 0
pdf_is made || fail "the document doesn't have what LaTeX wrote"
: > "$TOP/ran"
expect_exit 0
expect_ran ''

lines '\input{values.tex}' > thesis.tex
expect_exit 0
pdf_is hers || fail "the document doesn't have her copy"
expect_ran 'pdflatex pdflatex'

# LaTeX starts a script of hers, which converts a figure if it's newer than its last conversion.
lines '#!/bin/sh' '[ figure.eps -nt figure.pdf ] && cp figure.eps figure.pdf' > convert
chmod +x convert
lines redrawn > figure.eps
lines stale > figure.pdf
touch -d '1 day ago' figure.pdf
lines '\shell{./convert}' '\input{figure.pdf}' > thesis.tex
expect_exit 0
pdf_is redrawn || fail "the figure wasn't converted"

# The thesis names a file by a full path, which goes through a link to her folder.
ln -s thesis ../alias
lines "\\input{$TOP/alias/macros.tex}" > thesis.tex
for word in One Two; do
  lines $word > macros.tex
  expect_exit 0
  pdf_is $word || fail "a save wasn't built"
done

# Saving the same document again would make her viewer load it.
ln thesis.pdf ../shown
expect_exit 0
[ thesis.pdf -ef ../shown ] || fail "an unchanged document was replaced"

# The copy and the memory hold her files, which she may keep in a private folder.
chmod 755 .settle/thesis
expect_exit 0
[ "$(stat -c %a .settle/thesis)" = 700 ] || fail "others can read the copy"

# A wrapper is named by its full path.
expect_exit 0 --latex "$TOP/bin/pdflatex"
expect_exit 2 --latex ../bin/pdflatex
grep -q 'a full path' "$TOP/out" || fail "she wasn't told what to do"

# A pass that's killed says nothing about the old helper files, so it isn't tried again.
expect_exit 0
: > "$TOP/ran"
lines '\shell{kill -KILL $PPID}' > thesis.tex
expect_exit 1
expect_ran pdflatex

# One that's killed before it has printed anything has no lines to show.
lines '#!/bin/sh' 'kill -KILL $$' > ../bin/doomed
chmod +x ../bin/doomed
expect_exit 1 --latex doomed
expect_printed 'Running doomed' \
  'doomed was killed by signal 9. All that it printed is in .settle/thesis/latex.log.' \
  'thesis.pdf was left as it was.'

# A process that a failed pass left running could write into the next one.
lines '\detach' '\error' > thesis.tex
rm -r .settle
expect_exit 1
[ -s "$TOP/detached" ] && is_gone "$(cat "$TOP/detached")" || fail "a process outlived its pass"
