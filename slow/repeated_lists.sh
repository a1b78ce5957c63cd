#!/bin/sh
# Runs slow/repeated_lists.py in a new database. Start it from the project's top, after `stet build`,
# with nothing else running. It takes a few minutes.
set -eu
DATA=$(mktemp -d)
trap 'rm -rf "$DATA"' EXIT
export DATA PROGRAM=tmp/main PORT=8125 URL=http://127.0.0.1:8125 PYTHONPATH=test
env -u DATABASE_URL kit/bin/with-database python3 slow/repeated_lists.py
