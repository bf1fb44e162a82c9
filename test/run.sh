#!/bin/sh
# Runs the built program over real HTTP, against the demo's servers.
set -eu
servers="$(dirname "$0")/../demo/servers.py"

code=0
python3 "$servers" --builds 2000 --shaders 2000 "$PROGRAM" --json > out.json || code=$?
[ "$code" = 1 ]

python3 - <<'CHECK'
import json

output = json.load(open("out.json"))
found = sorted(
    (group["suspects"]["first"], group["suspects"]["last"], change["shader"], change["setup"]["gpu"])
    for group in output["groups"]
    for change in group["slowed"] + group["perhaps_slowed"]
)
assert found == [
    ("b1198", "b1203", "shader-3", "Heron"),
    ("b600", "b600", "shader-1", "Heron"),
    ("b600", "b600", "shader-1", "Kite"),
    ("b600", "b600", "shader-2", "Heron"),
    ("b600", "b600", "shader-2", "Kite"),
], found
assert output["summary"]["reports"] < 400, output["summary"]
CHECK

# Without the servers' addresses, it says what's missing.
code=0
env -u BUILDS_URL "$PROGRAM" 2> err || code=$?
[ "$code" = 2 ]
grep -q "BUILDS_URL isn't set" err
