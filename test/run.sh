#!/bin/sh
set -e
"$PROGRAM" --help | grep -q -- --min-rise
