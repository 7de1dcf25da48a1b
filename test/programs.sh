#!/bin/sh
# The built program, $PROGRAM, with real commands that LaTeX starts, and a figure that's ignored.
. "$(dirname "$0")/common.sh"

# Checks the PDF, and that a restart runs nothing.
expect_settled() {
  pdf_is "$1" || fail "the PDF isn't '$1'"
  : > "$TOP/ran"
  expect_exit 0
  expect_ran ''
}

for symbol in Radius Diameter; do
  lines '\shell{cp thesis.nlo thesis.nls; date +%N > stamp.txt}' One "\\write{thesis.nlo}{$symbol}" \
    '\input{thesis.nls}' > thesis.tex
  expect_exit 0
  expect_settled "One $symbol"
done

for name in f.eps f.pdf f.last; do lines Old > $name; done
lines '\shell{cmp -s f.eps f.last || cp f.eps f.pdf; cp f.eps f.last}' '\input{f.pdf}' > thesis.tex
expect_exit 0
expect_settled Old
lines New > f.eps
expect_exit 0
expect_settled New
expect_exit 0 --fresh
expect_settled New
[ "$(cat f.pdf f.last | paste -sd ' ')" = 'Old Old' ] || fail "her files were changed"
rm f.pdf f.last
expect_exit 0
expect_settled New

for author in Coxeter Hilbert; do
  lines "\\shell{test -f refs.bib || echo $author > refs.bib}" '\cite{k}' '\bibliography{refs}' > thesis.tex
  expect_exit 0
  expect_settled $author
done

mkdir ../shared
lines Figure > ../shared/a.pdf
lines Title "\\input{$TOP/shared/a.pdf}" > thesis.tex
expect_exit 2 --ignore "$TOP/shared" --copy ../shared/a.pdf
[ "$(cat ../shared/a.pdf)" = Figure ] || fail "the figure was replaced"
pdf_is 'Title Figure' || fail "thesis.pdf wasn't made"
