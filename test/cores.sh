#!/bin/sh
# Checks that steps and memory records are the same on any number of cores.
set -e
mkdir -p tmp
stet build tests/records.stet -o tmp/records
STET_CORES=1 tmp/records > tmp/records.txt
test -s tmp/records.txt
for cores in 2 3 16; do
  STET_CORES=$cores tmp/records | cmp - tmp/records.txt
done
