#!/bin/sh
# Starts $REAL_CHROME for test/play.sh, with its profile in a folder of its own.
# Stet's screenshot script deletes the folder that it names as soon as it has killed Chromium, and
# fails if Chromium's helpers are still writing there. This one is in TMPDIR, which `stet test` clears.
profile=$(mktemp -d) || exit
for argument; do
  shift
  case $argument in --user-data-dir=*) argument=--user-data-dir=$profile ;; esac
  set -- "$@" "$argument"
done
exec "$REAL_CHROME" "$@"
