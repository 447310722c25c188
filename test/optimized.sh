#!/bin/sh
# Tests and scripts run vector code a lane at a time. This runs the instructions that callers get.
set -eu

folder=$(mktemp -d)
trap 'rm -r "$folder"' EXIT

stet test --optimized --fresh
stet build test/large.stet -o "$folder/large"
"$folder/large"
