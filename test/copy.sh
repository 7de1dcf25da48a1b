#!/bin/sh
# The built program, $PROGRAM, keeping a copy of the PDF. Only here do package.stet's limits apply.
. "$(dirname "$0")/common.sh"

expect_last_line() { tail -n 1 "$TOP/out" | grep -qF "$1" || fail "expected '$1'"; }

# The folder comes and goes while it watches.
lines One > thesis.tex
start_watcher --copy ../shared/draft.pdf
wait_for grep -q '^Not copied to ../shared/draft.pdf: no such file' "$TOP/out"
pdf_is One && [ ! -e ../shared ] || fail "the missing folder made a difference"
mkdir ../shared
lines Two > thesis.tex
wait_for grep -qs Two ../shared/draft.pdf
rm -r ../shared
mkdir ../disk
ln -s disk ../shared
lines Three > thesis.tex
wait_for grep -qs Three ../disk/draft.pdf
stop_watcher
[ "$(ls -A ../disk)" = draft.pdf ] || fail "another file was left"

stamp=$(stat -c '%i %y' ../shared/draft.pdf)
expect_exit 0 --copy "$TOP/shared/draft.pdf"
expect_last_line 'thesis.pdf is up to date.'
[ "$(stat -c '%i %y' ../shared/draft.pdf)" = "$stamp" ] || fail "the same bytes were written again"

# A pipe would hold up whoever opened it.
mkfifo ../shared/pipe.pdf
expect_exit 2 --copy ../shared/pipe.pdf
expect_last_line 'Not copied to ../shared/pipe.pdf: '

# A link is followed, unless it leads out of her folder, where a clone may have planted it.
ln -s shared/target.pdf ../link.pdf
expect_exit 0 --copy ../link.pdf
expect_last_line 'Copied to ../link.pdf.'
[ -L ../link.pdf ] && cmp thesis.pdf ../shared/target.pdf || fail "the link wasn't followed"
ln -s ../shared outbox
expect_exit 2 --copy outbox/new.pdf
expect_last_line 'Not copied to outbox/new.pdf: access is denied.'

# A PDF of 200 MB is copied into her own folder, and a watcher is killed as it replaces it.
rm outbox
for letter in a b; do head -c 200000000 /dev/zero | tr '\0' $letter > ../$letter.pdf; done
lines '\shell{cp "$TOP/a.pdf" thesis.pdf}' > thesis.tex
expect_exit 0 --copy Smith.pdf
expect_last_line 'Copied to Smith.pdf.'
lines '\shell{cp "$TOP/b.pdf" thesis.pdf}' > thesis.tex
start_watcher --copy Smith.pdf
wait_for grep -q 'is ready' "$TOP/out"
kill -KILL $watcher
expect_watcher_exit 137
cmp -s Smith.pdf ../a.pdf || cmp -s Smith.pdf ../b.pdf || fail "a part of a PDF was copied"
: > "$TOP/ran"
expect_exit 0 --copy Smith.pdf
cmp Smith.pdf ../b.pdf
expect_ran ''
