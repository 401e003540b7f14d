#!/bin/sh
# Checks that JavaScript grows the same dreams as the tests do, and then checks the least wax of each
# dream that has three mirrors by a census of every position. That takes about four minutes.
set -e
cd "$(dirname "$0")/.."
stet test --js site/src/dreams/year.tests --only "same dream"
stet eval --for 60m site/src/search/way_out.stet \
  'chapter = dream(3 + 3 * each(0..121)); least_wax_by_census(chapter) == chapter.least_wax' |
  grep '=> true (all 121 cases)$'
