#!/bin/sh
# Runs the built program, $PROGRAM, on the example and with the machine's own clock.
set -eu
project=$(dirname "$0")/..

"$PROGRAM" "$project/examples/charity.journal" --on 2026-08-15 > out
diff "$project/test/golden/mid-year.txt" out

# These two zones are 26 hours apart, so it's never the same day in both.
for zone in EAST-14 WEST+12; do
  before=$(TZ=$zone date +%F)
  first_line=$(TZ=$zone "$PROGRAM" < /dev/null | sed -n 1p)
  after=$(TZ=$zone date +%F)
  [ "$first_line" = "Standing on $before" ] || [ "$first_line" = "Standing on $after" ]
done

code=0
echo '2026-01-01 receipt roof 5' | "$PROGRAM" > out 2> err || code=$?
[ "$code" = 1 ]
[ ! -s out ]
grep -qF 'line 1: no grant named roof' err

# A statement that couldn't be written mustn't look like a success.
if [ -w /dev/full ]; then
  code=0
  "$PROGRAM" "$project/examples/charity.journal" > /dev/full 2> err || code=$?
  [ "$code" = 3 ]
  grep -qF 'the output is incomplete' err
fi
