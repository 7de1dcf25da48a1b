#!/bin/sh
# The built program, $PROGRAM, with real inputs that aren't in its copy, and a real `rm -r`.
. "$(dirname "$0")/common.sh"

is_idle() { tail -n 1 "$TOP/out" | grep -q 'thesis.pdf is'; }

mkdir ../library
lines Kept > ../library/macros.tex
lines 30 > angles.dat
lines "\\input{$TOP/library/macros.tex}" > reading.tex
lines '\input{reading.tex}' > thesis.tex

start_watcher
wait_for pdf_is Kept
lines Newer > ../new; mv ../new ../library/macros.tex
wait_for pdf_is Newer
expect_ran 'pdflatex pdflatex pdflatex'

# The pass waits at a gate on each side of the file, so that it reads just the undone save.
lines '#!/bin/sh' 'touch "$TOP/at$1"; until [ -e "$TOP/open$1" ]; do sleep 0.01; done' > ../bin/gate
chmod +x ../bin/gate
lines Edited '\shell{gate 1}' '\input{reading.tex}' '\shell{gate 2}' > thesis.tex
wait_for test -e ../at1
lines Undone > ../library/macros.tex; touch ../open1
wait_for test -e ../at2
lines Newer > ../library/macros.tex; touch ../open2
wait_for grep -q Edited thesis.pdf
pdf_is 'Edited Newer' || fail "an undone save was shown"

lines '\shell{cp angles.dat plot.table}' '\input{plot.table}' > thesis.tex
wait_for pdf_is 30
lines 45 > angles.dat
wait_for pdf_is 45
wait_for is_idle

: > "$TOP/ran"
rm -r .settle thesis.pdf
status=0
"$PROGRAM" thesis.tex --once > /dev/null 2>&1 || status=$?
[ $status = 2 ] || fail "a second copy gave $status"
wait_for pdf_is 45
expect_ran ''

lines Last '\shell{gate 3}' > thesis.tex
wait_for test -e ../at3
rm -r .settle
touch ../open3
wait_for pdf_is Last
stop_watcher

# With a plotter every source is an input, but the program's own output, as in nohup.out, isn't one.
lines '\shell{cp angles.dat plot.table}' '\input{plot.table}' > thesis.tex
timeout 20 "$PROGRAM" thesis.tex --once > nohup.out || fail "its output was taken for a save"
pdf_is 45 || fail "the plot is wrong"
