#!/bin/sh
# Looks for trees that can't be seen and counted, at every open spot of 300 woods. It takes a few
# minutes. Run it after a change to how trees grow, hide each other or come into the gauge.
set -e
cd "$(dirname "$0")/.."
mkdir -p tmp
stet build test/every_spot.stet -o tmp/every_spot
tmp/every_spot --woods 300
