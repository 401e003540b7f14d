#!/bin/sh
# Checks the least wax of the last two nights by trying every turn, which takes about a minute.
set -e
cd "$(dirname "$0")/.."
stet eval --for 20m site/src/search/way_out.stet 'needs_its_least_wax(3) and needs_its_least_wax(4)' |
  grep '=> true$'
