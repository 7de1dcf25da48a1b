#!/bin/sh
# The built program, $PROGRAM, with real commands that LaTeX starts, and a figure that's ignored.
set -eu
. "$(dirname "$0")/tex.sh"

# Builds with these options, checks the PDF, and checks that a restart runs nothing.
expect_pdf() {
  text=$1; shift
  "$PROGRAM" thesis.tex --once "$@" > "$TOP/out" 2>&1 || fail "no PDF for '$text'"
  pdf_is "$text" || fail "the PDF isn't '$text'"
  : > "$TOP/ran"
  "$PROGRAM" thesis.tex --once > "$TOP/out" 2>&1 || fail "a restart failed"
  expect_ran ''
}

for symbol in Radius Diameter; do
  lines '\shell{cp thesis.nlo thesis.nls; date +%N > stamp.txt}' One "\\write{thesis.nlo}{$symbol}" \
    '\input{thesis.nls}' > thesis.tex
  expect_pdf "One $symbol"
done

for name in f.eps f.pdf f.last; do lines Old > $name; done
lines '\shell{cmp -s f.eps f.last || cp f.eps f.pdf; cp f.eps f.last}' '\input{f.pdf}' > thesis.tex
expect_pdf Old
lines New > f.eps
expect_pdf New
expect_pdf New --fresh
[ "$(cat f.pdf f.last | paste -sd ' ')" = 'Old Old' ] || fail "her files were changed"
rm f.pdf f.last
expect_pdf New

for author in Coxeter Hilbert; do
  lines "\\shell{test -f refs.bib || echo $author > refs.bib}" '\cite{k}' '\bibliography{refs}' > thesis.tex
  expect_pdf $author
done

mkdir ../shared
lines Figure > ../shared/a.pdf
lines Title "\\input{$TOP/shared/a.pdf}" > thesis.tex
status=0
"$PROGRAM" thesis.tex --once --ignore "$TOP/shared" --copy ../shared/a.pdf > "$TOP/out" 2>&1 || status=$?
[ $status = 2 ] && [ "$(cat ../shared/a.pdf)" = Figure ] || fail "the figure was replaced"
pdf_is 'Title Figure' || fail "thesis.pdf wasn't made"
