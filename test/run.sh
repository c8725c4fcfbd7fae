#!/bin/sh
# Runs the built program, $PROGRAM, in an empty folder.
set -eu

cat > town.json <<'END'
{"members": [{"name": "Ada", "favors": 0, "contacts": ["Ben"]},
             {"name": "Ben", "favors": 1, "contacts": ["Ada", "Mira"]},
             {"name": "Mira", "is_mentor": true, "favors": 1, "contacts": ["Ben"]}],
 "requests": [{"graduate": "Ada", "mentor": "Mira", "max_links": 2}]}
END
"$PROGRAM" run town.json > out
grep -qF 'Ada -> Ben -> Mira' out

code=0
"$PROGRAM" run missing.json 2> err || code=$?
test "$code" = 2
grep -qF 'no such file or folder' err
