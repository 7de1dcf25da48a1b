#!/bin/sh
# The built program, $PROGRAM, with steps that a real shell runs.
. "$(dirname "$0")/common.sh"

# Checks which steps the last build ran.
expect_made() {
  made=$(LC_ALL=C sed -n 's/^Making //p' "$TOP/out" | paste -sd ,)
  [ "$made" = "$1" ] || fail "expected to make '$1', but made '$made'"
}

# The shell never reads a file's name as code, and a tool that a step made can be run later.
mkdir fig
lines '#!/bin/sh' 'cat "$1"' > draw.sh
lines Odd > 'fig/a b;$(c).asy'
lines 'out/%.pdf : fig/%.asy draw : ./draw "fig/$1.asy" > "out/$1.pdf"' \
  'draw : draw.sh : cp draw.sh draw; chmod +x draw' > thesis.steps
lines Text '\input{out/new.pdf}' > thesis.tex
expect_exit 0 --shell sh
expect_made 'draw,out/a b;$(c).pdf'
lines New > fig/new.asy
expect_exit 0 --shell /bin/sh
expect_made out/new.pdf
pdf_is 'Text New' && [ ! -e out ] || fail "the figure is in the wrong place"

# A name needn't be UTF-8.
lines Latin > "$(printf 'fig/\351.asy')"
expect_exit 0 --shell sh

set_command() { lines '# Values' "v.tex : v.dat : $1" > thesis.steps; }
lines Value > v.dat
lines '\input{v.tex}' '\input{extra.tex}' > thesis.tex
set_command 'cp v.dat v.tex'
expect_exit 0 --shell /bin/sh
expect_made v.tex
for command in 'echo POISON > v.tex; exit 3' true 'mkdir v.tex' 'mkfifo v.tex' 'ln -s v.dat v.tex' \
  'cp v.dat v.tex; kill -9 $$'; do
  set_command "$command"
  expect_exit 1 --shell /bin/sh
  expect_made v.tex
done

set_command 'cp v.dat v.tex; echo POISON | tee thesis.aux thesis.tex thesis.steps extra.tex; rm v.dat'
expect_exit 0 --shell /bin/sh
expect_made v.tex
lines Edited >> thesis.tex
expect_exit 0 --shell /bin/sh
expect_made ''
pdf_is 'Value Edited' || fail "an unlisted file was read"

set_command 'sleep 60 & echo $! > "$TOP/hung"; wait'
start_watcher --shell sh
wait_for test -s "$TOP/hung"
set_command 'echo Good > v.tex'
wait_for pdf_is 'Good Edited'
is_gone "$(cat "$TOP/hung")" || fail "the step is still running"

# Half of a line isn't run.
exec 3> thesis.steps
printf 'v.tex : v.dat : echo Whole > v.tex; touch "$TOP"/half' >&3
wait_for grep -q 'Waiting for thesis.steps' "$TOP/out"
echo way >&3
exec 3>&-
wait_for pdf_is 'Whole Edited'
[ ! -e "$TOP/half" ] || fail "half of a command ran"
stop_watcher

# With no steps, a file elsewhere that each pass rewrites can be ignored.
rm thesis.steps
mkdir ../other
lines "\\shell{echo r42 > $TOP/other/rev.tex}" "\\input{$TOP/other/rev.tex}" > thesis.tex
for path in other/rev.tex other/; do
  timeout 20 "$PROGRAM" thesis.tex --once --ignore "$TOP/$path" > "$TOP/out" || fail "it wasn't ignored"
  : > "$TOP/ran"
  timeout 20 "$PROGRAM" thesis.tex --once --ignore "$TOP/$path" > "$TOP/out"
  expect_ran ''
  pdf_is r42 || fail "the file wasn't read"
done

# SIGHUP during a step ends the watcher and the step, and the settled build is still remembered.
lines One > thesis.tex
start_watcher --shell sh
wait_for pdf_is One
rm "$TOP/hung"
lines 'v.tex : v.dat : echo $$ > "$TOP/hung"; exec sleep 30' > thesis.steps
wait_for test -s "$TOP/hung"
kill -HUP $watcher
expect_watcher_exit 129
[ "$(tail -n 1 "$TOP/out")" = 'Making v.tex' ] || fail "it printed more"
is_gone "$(cat "$TOP/hung")" || fail "the step outlived the watcher"
pdf_is One || fail "the document was replaced"
rm thesis.steps
expect_exit 0
expect_printed 'thesis.pdf is up to date.'
