#!/bin/sh
# A .stet script is run on a development build, which has no vector instructions. This runs those
# that sort again as users build them, both with AVX-512, if the machine has it, and without.
set -eu

for name in millions windows_paths added_names; do
  for flag in "" --no-avx512; do
    stet build "test/$name.stet" $flag -o "tmp/vectors-$name"
    "tmp/vectors-$name"
  done
done
