#!/bin/sh
# The built program, $PROGRAM, with steps that a real shell runs.
set -eu
. "$(dirname "$0")/tex.sh"

# Builds once, and checks the exit code and the steps that ran.
build() {
  status=0
  "$PROGRAM" thesis.tex --once --shell "${shell:-sh}" > "$TOP/out" 2>&1 || status=$?
  made=$(LC_ALL=C sed -n 's/^Making //p' "$TOP/out" | paste -sd ,)
  [ "$status $made" = "$1 $2" ] || fail "expected '$1 $2', but got '$status $made'"
}

# The shell never reads a file's name as code, and a tool that a step made can be run later.
mkdir fig
lines '#!/bin/sh' 'cat "$1"' > draw.sh
lines Odd > 'fig/a b;$(c).asy'
lines 'out/%.pdf : fig/%.asy draw : ./draw "fig/$1.asy" > "out/$1.pdf"' \
  'draw : draw.sh : cp draw.sh draw; chmod +x draw' > thesis.steps
lines Text '\input{out/new.pdf}' > thesis.tex
build 0 'draw,out/a b;$(c).pdf'
lines New > fig/new.asy
shell=/bin/sh
build 0 out/new.pdf
pdf_is 'Text New' && [ ! -e out ] || fail "the figure is in the wrong place"

# A name needn't be UTF-8.
lines Latin > "$(printf 'fig/\351.asy')"
"$PROGRAM" thesis.tex --once --shell sh > "$TOP/out" || fail "a name was garbled"

set_command() { lines '# Values' "v.tex : v.dat : $1" > thesis.steps; }
lines Value > v.dat
lines '\input{v.tex}' '\input{extra.tex}' > thesis.tex
set_command 'cp v.dat v.tex'
build 0 v.tex
for command in 'echo POISON > v.tex; exit 3' true 'mkdir v.tex' 'mkfifo v.tex' 'ln -s v.dat v.tex' \
  'cp v.dat v.tex; kill -9 $$'; do
  set_command "$command"
  build 1 v.tex
done

set_command 'cp v.dat v.tex; echo POISON | tee thesis.aux thesis.tex thesis.steps extra.tex; rm v.dat'
build 0 v.tex
lines Edited >> thesis.tex
build 0 ''
pdf_is 'Value Edited' || fail "an unlisted file was read"

set_command 'sleep 60 & echo $! > "$TOP/hung"; wait'
"$PROGRAM" thesis.tex --shell sh > "$TOP/out" 2>&1 &
watcher=$!
trap 'kill $watcher 2> /dev/null || true; wait' EXIT
wait_for test -s "$TOP/hung"
set_command 'echo Good > v.tex'
wait_for pdf_is 'Good Edited'
is_gone "$(cat "$TOP/hung")" || fail "the step is still running"

# Half of a line isn't run.
exec 3> thesis.steps
printf 'v.tex : v.dat : echo Whole > v.tex; touch "$TOP"/half' >&3
wait_for grep -q 'Waiting for thesis.steps' "$TOP/out"
echo way >&3
exec 3>&-
wait_for pdf_is 'Whole Edited'
[ ! -e "$TOP/half" ] || fail "half of a command ran"
kill $watcher
wait $watcher || true

# With no steps, a file elsewhere that each pass rewrites can be ignored.
rm thesis.steps
mkdir ../other
lines "\\shell{echo r42 > $TOP/other/rev.tex}" "\\input{$TOP/other/rev.tex}" > thesis.tex
for path in other/rev.tex other/; do
  timeout 20 "$PROGRAM" thesis.tex --once --ignore "$TOP/$path" > "$TOP/out" || fail "it wasn't ignored"
  : > "$TOP/ran"
  timeout 20 "$PROGRAM" thesis.tex --once --ignore "$TOP/$path" > "$TOP/out"
  expect_ran ''
  pdf_is r42 || fail "the file wasn't read"
done

# SIGHUP during a step ends the watcher and the step, and the settled build is still remembered.
lines One > thesis.tex
"$PROGRAM" thesis.tex --shell sh > "$TOP/out" 2>&1 &
watcher=$!
wait_for pdf_is One
rm "$TOP/hung"
lines 'v.tex : v.dat : echo $$ > "$TOP/hung"; exec sleep 30' > thesis.steps
wait_for test -s "$TOP/hung"
kill -HUP $watcher
status=0
wait $watcher || status=$?
[ $status = 129 ] || fail "SIGHUP gave $status"
[ "$(tail -n 1 "$TOP/out")" = 'Making v.tex' ] || fail "it printed more"
is_gone "$(cat "$TOP/hung")" || fail "the step outlived the watcher"
pdf_is One || fail "the document was replaced"
rm thesis.steps
build 0 ''
[ "$(cat "$TOP/out")" = 'thesis.pdf is up to date.' ] || fail "it forgot the settled build"
