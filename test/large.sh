#!/bin/sh
# Runs a large association and the longest request through the built program, $PROGRAM. Every
# search has to be reported, and no chain may repeat a name or exceed its length.
set -eu

check() {
  members=$1 requests=$2 max_links=$3 choices=$4
  "$PROGRAM" invent --members "$members" --requests "$requests" --max-links "$max_links" \
    --choices "$choices" > town.json
  "$PROGRAM" run town.json --repeats 50 > out
  test "$(grep -c '^  ' out)" = "$requests"
  grep -F ' -> ' out > chains
  sed 's/^  //; s/ (tick.*//; s/; not .*//' chains | awk -F ' -> ' -v max_links="$max_links" '
    NF - 1 > max_links { print "too long: " $0; exit 1 }
    { for (i = 1; i <= NF; i++) if (seen[NR, $i]++) { print "repeated: " $0; exit 1 } }'
}

check 10000 2000 8 1
check 1000 200 1000000000 1
check 3000 600 8 5
check 300 60 1000000000 5

# The brief report of that last run has the same lines.
"$PROGRAM" run town.json --repeats 50 --brief | sort > brief
sed -n 's/^  \(.*\) (tick.*/\1/p' out | sort | cmp - brief

# Every request is withdrawn at tick 250, and nobody is offline. So the searches that are still
# running end then, and all the others ended earlier.
"$PROGRAM" invent --members 10000 --choices 5 --offline 0 \
  | sed 's/"max_links"/"withdraw": 250, &/' | "$PROGRAM" run - --repeats 50 | grep '^  ' > out
test "$(wc -l < out)" -eq 2000
grep -qF ' -> ' out
grep -qF 'the graduate withdrew' out
awk -F '[(]tick ' '/withdrew/ ? $2 + 0 != 250 : $2 + 0 >= 250 { print "wrong tick: " $0; exit 1 }' out
