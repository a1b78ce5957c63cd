#!/bin/sh
# Runs test/large_fleet.py on the million parts that README.md speaks of, in a new database. Start it
# from the project's top, after `stet build`. It takes a few minutes.
set -eu
DATA=$(mktemp -d)
trap 'rm -rf "$DATA"' EXIT
export DATA PARTS=1000000 PROGRAM=tmp/main PORT=8124 URL=http://127.0.0.1:8124
env -u DATABASE_URL kit/bin/with-database python3 test/large_fleet.py
