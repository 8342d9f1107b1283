#!/bin/sh
# Runs the built program, $PROGRAM, on a real disk. It starts in an empty folder.
set -eu

printf 'Leases\nPhotos = pics\n' > outline
mkdir -p all/Oak
"$PROGRAM" apply outline all > out
test -d all/Oak/Leases
test -d all/Oak/Photos
