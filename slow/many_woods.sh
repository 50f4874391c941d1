#!/bin/sh
# Looks for trees that can't be seen and counted, at every open spot and mirage of 300 woods, and for
# unfair staked cruises in 2,000. It takes a few minutes. Run it after a change to how trees grow,
# hide each other or come into the gauge, or to where stakes and mirages are.
set -e
cd "$(dirname "$0")/.."
mkdir -p tmp
stet build test/every_spot.stet -o tmp/every_spot
tmp/every_spot --woods 300
stet build test/fair.stet -o tmp/fair
tmp/fair --woods 2000
