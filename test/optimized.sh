#!/bin/sh
# Tests and scripts run vector code a lane at a time. This runs the instructions that callers get.
set -eu

folder=$(mktemp -d)
trap 'rm -r "$folder"' EXIT

stet test --optimized --fresh
for name in large patchy; do
  stet build "test/$name.stet" -o "$folder/$name"
  "$folder/$name"
done
