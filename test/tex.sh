# Source this in an empty folder. It puts stand-ins for pdflatex and bibtex on the PATH, and enters an
# empty thesis folder. They're real processes that use the same files as the real tools, and their
# "PDF" is plain text.
#
# A document has one command or one piece of text on each line. The commands are like those of
# src/support/fake_tex.tests, apart from these:
#   \input{FILE}        does nothing if the file is missing
#   \write{FILE}{LINE}  writes the line in the file
#   \shell{COMMAND}     starts a real shell command
#   \hang               waits a minute for a process, whose id is in $TOP/hung
#   \detach             leaves a process running, whose id is in $TOP/detached
mkdir bin thesis
PATH=$PWD/bin:$PATH
TOP=$PWD
export TOP

cat > bin/pdflatex <<'END'
#!/bin/sh
echo pdflatex >> "$TOP/ran"
printf 'PWD %s\nINPUT /usr/share/texmf/book.cls\n' "$PWD" > thesis.fls
exec awk '
function note(line) { print line >> "thesis.fls"; fflush("thesis.fls") }
function typeset(file,    line, word) {
  if (system("test -f \"" file "\"")) return
  note("INPUT " (file ~ /^\// ? "" : "./") file)
  while ((getline line < file) > 0) {
    split(line, word, /[{}]/)
    if (word[1] == "\\input") typeset(word[2])
    else if (word[1] == "\\newlabel") page_of[word[2]] = word[7]
    else if (word[1] == "\\newpage") page++
    else if (word[1] == "\\breakiffirst") page += page_of[word[2]] == 1
    else if (word[1] == "\\label") print "\\newlabel{" word[2] "}{{1}{" page "}}" > "thesis.aux"
    else if (word[1] == "\\pageref") print "page " page_of[word[2]] > "thesis.pdf"
    else if (word[1] == "\\cite") print "\\citation{" word[2] "}" > "thesis.aux"
    else if (word[1] == "\\bibliography") { print "\\bibdata{" word[2] "}" > "thesis.aux"; typeset("thesis.bbl") }
    else if (word[1] == "\\write") { note("OUTPUT " word[2]); print word[4] > word[2]; close(word[2]) }
    else if (word[1] == "\\shell") system(word[2])
    else if (word[1] == "\\hang") system("sleep 60 & echo $! > \"$TOP/hung\"; wait")
    else if (word[1] == "\\detach") system("detach")
    else if (word[1] == "\\error") { print "! Undefined control sequence."; print "torn" > "thesis.aux"; exit 1 }
    else if (file !~ /aux$/ || line == "torn") print line > "thesis.pdf"
  }
  close(file)
}
BEGIN { page = 1; typeset("thesis.aux"); printf "" > "thesis.aux"; note("OUTPUT thesis.aux"); typeset("thesis.tex") }'
END

cat > bin/bibtex <<'END'
#!/bin/sh
echo bibtex >> "$TOP/ran"
grep -v '^%' refs.bib > thesis.bbl
END

# Leaves a process running outside the pass's process group.
cat > bin/detach <<'END'
#!/bin/sh
setsid sh -c 'echo $$ > "$TOP/detached"; exec sleep 60' &
until [ -s "$TOP/detached" ]; do sleep 0.05; done
END
chmod +x bin/*
: > ran
cd thesis
