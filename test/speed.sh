#!/bin/sh
# Runs the programs in bench/limits/ optimized, since a development build's times aren't a user's.
set -eu

for source in bench/limits/*.stet; do
  program=tmp/speed-$(basename "$source" .stet)
  stet build "$source" -o "$program"
  "$program"
done
