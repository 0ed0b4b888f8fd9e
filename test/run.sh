#!/bin/sh
# Tests the output and exit codes of the built program, $PROGRAM. It runs in an empty folder.
set -eu

cat > scene.json <<'END'
{"outline": [[0, 0], [2, 0], [0, 1]], "bubbles": [{"name": "a", "area": 1, "center": [0.5, 0.3]}]}
END
"$PROGRAM" scene.json --out foam.svg
grep -q 'Settled foam' foam.svg

code=0
"$PROGRAM" missing.json 2> err || code=$?
test "$code" = 2
grep -q 'no such file or folder' err

# A scene that comes in by a redirect isn't overwritten, and nor is a drawing that goes out by one.
cp scene.json kept.json
code=0
"$PROGRAM" - --out scene.json < scene.json 2> err || code=$?
cmp scene.json kept.json
test "$code" = 2

code=0
"$PROGRAM" scene.json --report both > both 2> err || code=$?
test "$code" = 2

# A report that can't be looked at stops a still at once, unless there's nothing yet to overwrite.
ln -s knot knot
code=0
"$PROGRAM" scene.json --out new.svg --report knot 2> err || code=$?
test "$code" = 3
test ! -e new.svg

code=0
cat scene.json | "$PROGRAM" - --out new.svg --report knot 2> err || code=$?
test "$code" = 3
grep -q 'Settled foam' new.svg
