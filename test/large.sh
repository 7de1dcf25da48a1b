#!/bin/sh
# A large thesis: 5,000 small files, 200 MB of figures, and 20,000 references that all flip.
. "$(dirname "$0")/common.sh"

for folder in $(seq 50); do
  mkdir "data$folder"
  for file in $(seq 100); do echo "$folder $file" > "data$folder/$file"; done
done
head -c 200000000 /dev/zero > figure.bin
seq 20000 | sed 's/.*/\\label{l&}/' > labels.tex
lines '\pageref{l20000}' '\newpage' '\input{labels.tex}' > thesis.tex

start_watcher
wait_for pdf_is 'page 2'

lines Flips '\breakiffirst{l1}' '\input{labels.tex}' > thesis.tex
wait_for grep -q 'left as it was' "$TOP/out"
[ "$(grep -c ': 1 on page 2 -> 1 on page 1 -> 1 on page 2$' "$TOP/out")" = 20000 ] || fail "some weren't named"
pdf_is 'page 2' || fail "the document was replaced"
