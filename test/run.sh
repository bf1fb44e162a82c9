#!/bin/sh
# Runs the built program over real HTTP, against the demo's servers.
set -eu
servers="$(dirname "$0")/../demo/servers.py"

code=0
python3 "$servers" --builds 2000 --shaders 2000 "$PROGRAM" --json > out.json || code=$?
[ "$code" = 1 ]

python3 - <<'CHECK'
import json

output = json.load(open("out.json"))
found = sorted(
    (group["suspects"]["first"], group["suspects"]["last"], change["shader"], change["setup"]["gpu"])
    for group in output["groups"]
    for change in group["slowed"] + group["perhaps_slowed"]
)
assert found == [
    ("b1198", "b1203", "shader-3", "Heron"),
    ("b600", "b600", "shader-1", "Heron"),
    ("b600", "b600", "shader-1", "Kite"),
    ("b600", "b600", "shader-2", "Heron"),
    ("b600", "b600", "shader-2", "Kite"),
], found
assert output["summary"]["reports"] < 400, output["summary"]
CHECK

# None of the demo's slowdowns is ever fixed, so its noise and spikes mustn't get one left out.
code=0
python3 "$servers" --builds 2000 --shaders 2000 "$PROGRAM" --json --unfixed > unfixed.json || code=$?
[ "$code" = 1 ]

python3 - <<'CHECK'
import json

unfixed = json.load(open("unfixed.json"))
assert unfixed["summary"].pop("fixed") == 0
assert unfixed == json.load(open("out.json"))
CHECK

# Without the servers' addresses, it says what's missing.
code=0
env -u BUILDS_URL "$PROGRAM" 2> err || code=$?
[ "$code" = 2 ]
grep -q "BUILDS_URL isn't set" err

# Four runs fill one folder at once. The next finds the same, all of it known, and mostly remembered.
cat > nights.sh <<'NIGHTS'
for run in 1 2 3 4; do
  ("$PROGRAM" --memory night --json > /dev/null; echo $? > "code-$run") &
done
wait
"$PROGRAM" --memory night --json > again.json
echo $? > code-again
"$PROGRAM" --json > plain.json
"$PROGRAM" --memory plain.json/night 2> err
echo $? > code-unwritable
NIGHTS
python3 "$servers" --builds 2000 --shaders 100 sh nights.sh
[ "$(cat code-again)" = 0 ]
[ "$(cat code-unwritable)" = 3 ]
grep -q "plain.json/night" err

python3 - <<'CHECK'
import json

codes = {int(open(f"code-{run}").read()) for run in (1, 2, 3, 4)}
assert codes in ({1}, {0, 1}), codes

again, plain = json.load(open("again.json")), json.load(open("plain.json"))
for group in again["groups"]:
    assert all([change.pop("known") for change in group["slowed"] + group["perhaps_slowed"]])
counts = [again["summary"].pop(name) for name in ("new", "known", "downloaded", "remembered")]
assert again == plain
assert counts[:2] == [0, 5] and counts[2] <= 20, counts
assert counts[2] + counts[3] == plain["summary"]["reports"], counts
CHECK
