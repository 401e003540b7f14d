#!/bin/sh
# Checks the least wax of the last two nights by trying every turn, which takes about a minute.
set -e
cd "$(dirname "$0")/.."
stet eval --for 20m site/src/search/way_out.stet 'chapters[3..].all(night => needs_its_least_wax(night))' |
  grep '=> true$'
