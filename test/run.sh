#!/bin/sh
# Runs the built program, $PROGRAM, on a real disk. It starts in an empty folder.
set -eu

same() { [ "$1" = "$2" ] || { echo "expected '$2', but got '$1'"; exit 1; }; }

printf 'Financials = finances\n  Invoices = bills\nPhotos = pics\n' > outline
odd=$(printf 'caf\351 \033[2J\n.jpg')
mkdir -p all/Oak/Finances/Bills all/Oak/Pics all/Oak/Photos "all/Oak/$odd"
echo one > "all/Oak/Pics/$odd"
mkfifo all/Oak/Pics/pipe
ln -s /etc all/Oak/Pics/link
chmod 2750 all/Oak/Finances

# A second run is refused while another holds the lock.
code=0
flock all "$PROGRAM" apply outline all 2> err || code=$?
same "$code $(cat err)" '2 reshape: another run is working on these buildings'

"$PROGRAM" apply outline all > out < /dev/null

# Odd names, pipes and links move as they are, and no escape code reaches the terminal.
same "$(cat "all/Oak/Photos/$odd")" one
test -p all/Oak/Photos/pipe
same "$(readlink all/Oak/Photos/link)" /etc
same "$(grep -c "$(printf '\033')" out)" 0

# A section that takes over from a private folder is private too.
same "$(stat -c %a all/Oak/Financials)" 2750
test -d all/Oak/Financials/Invoices
test ! -e all/Oak/Finances

# Nothing leaves a private folder for an open one, until that's private too.
mkdir all/Oak/Pics
echo two > all/Oak/Pics/a.jpg
chmod 700 all/Oak/Pics
chmod 755 all/Oak all/Oak/Photos
"$PROGRAM" apply outline all > out < /dev/null
same "$(grep Pics out)" '  hold    Pics: moving it would open it to more people'
chmod 700 all/Oak/Photos
"$PROGRAM" apply outline all > out < /dev/null
same "$(cat all/Oak/Photos/a.jpg)" two

# Records are private, and an undo waits its turn like any other run.
same "$(stat -c %a all/.reshape-run-1)" 600
code=0
flock all "$PROGRAM" undo all 2> err || code=$?
same "$code $(cat err)" '2 reshape: another run is working on these buildings'

"$PROGRAM" undo all > out
same "$(stat -c %a all/Oak/Pics) $(cat all/Oak/Pics/a.jpg)" '700 two'

# Odd names, pipes and links go back as they are, even if the record's end is missing.
truncate -s -5 all/.reshape-run-1
"$PROGRAM" undo all > out
same "$(cat "all/Oak/Pics/$odd")" one
test -p all/Oak/Pics/pipe
same "$(readlink all/Oak/Pics/link)" /etc
same "$(grep -c "$(printf '\033')" out)" 0
same "$(stat -c %a all/Oak/Finances)" 2750
test -d all/Oak/Finances/Bills
test ! -e all/Oak/Financials
same "$("$PROGRAM" undo all)" 'Nothing to undo'

# Lines are sorted by the bytes on the disk, even those that aren't UTF-8.
mkdir -p more/Elm/Pics/a
touch more/Elm/Pics/a/2 more/Elm/Pics/a.1 "more/Elm/Pics/$(printf '\200')3" more/Elm/Pics/é4
"$PROGRAM" apply outline more > out < /dev/null
same "$("$PROGRAM" undo more | LC_ALL=C sed -n 's/^  back.*\(.\)$/\1/p' | tr -d '\n')" 1234
