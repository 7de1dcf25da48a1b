#!/bin/sh
# The built program, $PROGRAM, keeping a copy of the PDF. Only here do package.stet's limits apply.
set -eu
. "$(dirname "$0")/tex.sh"

# Builds once with this path, and checks the exit code and how the last line begins.
copy_to() {
  status=0
  "$PROGRAM" thesis.tex --once --copy "$1" > "$TOP/out" 2>&1 || status=$?
  [ "$status" = "$2" ] || fail "expected exit code $2 for $1, but got $status"
  tail -n 1 "$TOP/out" | grep -qF "$3" || fail "expected '$3'"
}

# The folder comes and goes while it watches.
lines One > thesis.tex
"$PROGRAM" thesis.tex --copy ../shared/draft.pdf > "$TOP/out" 2>&1 &
watcher=$!
trap 'kill $watcher 2> /dev/null || true' EXIT
wait_for grep -q '^Not copied to ../shared/draft.pdf: no such file' "$TOP/out"
pdf_is One && [ ! -e ../shared ] || fail "the missing folder made a difference"
mkdir ../shared
lines Two > thesis.tex
wait_for grep -qs Two ../shared/draft.pdf
rm -r ../shared
mkdir ../disk
ln -s disk ../shared
lines Three > thesis.tex
wait_for grep -qs Three ../disk/draft.pdf
kill $watcher
wait $watcher || true
[ "$(ls -A ../disk)" = draft.pdf ] || fail "another file was left"

stamp=$(stat -c '%i %y' ../shared/draft.pdf)
copy_to "$TOP/shared/draft.pdf" 0 'thesis.pdf is up to date.'
[ "$(stat -c '%i %y' ../shared/draft.pdf)" = "$stamp" ] || fail "the same bytes were written again"

# A pipe would hold up whoever opened it.
mkfifo ../shared/pipe.pdf
copy_to ../shared/pipe.pdf 2 'Not copied to ../shared/pipe.pdf: '

# A link is followed, unless it leads out of her folder, where a clone may have planted it.
ln -s shared/target.pdf ../link.pdf
copy_to ../link.pdf 0 'Copied to ../link.pdf.'
[ -L ../link.pdf ] && cmp thesis.pdf ../shared/target.pdf || fail "the link wasn't followed"
ln -s ../shared outbox
copy_to outbox/new.pdf 2 'Not copied to outbox/new.pdf: access is denied.'

# A PDF of 200 MB is copied into her own folder, and a watcher is killed as it replaces it.
rm outbox
for letter in a b; do head -c 200000000 /dev/zero | tr '\0' $letter > ../$letter.pdf; done
lines '\shell{cp "$TOP/a.pdf" thesis.pdf}' > thesis.tex
copy_to Smith.pdf 0 'Copied to Smith.pdf.'
lines '\shell{cp "$TOP/b.pdf" thesis.pdf}' > thesis.tex
"$PROGRAM" thesis.tex --copy Smith.pdf > "$TOP/out" 2>&1 &
watcher=$!
wait_for grep -q 'is ready' "$TOP/out"
kill -KILL $watcher
wait $watcher || true
cmp -s Smith.pdf ../a.pdf || cmp -s Smith.pdf ../b.pdf || fail "a part of a PDF was copied"
: > "$TOP/ran"
"$PROGRAM" thesis.tex --once --copy Smith.pdf > "$TOP/out"
cmp Smith.pdf ../b.pdf
expect_ran ''
