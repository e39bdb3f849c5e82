#!/bin/sh
# Holds the large election with all 40,000 voting, which takes about five minutes. Most of that goes
# on hashing their passwords.
set -e
cd "$(dirname "$0")/.."
stet build
project=$PWD
folder=$(mktemp -d)
trap 'rm -rf "$folder"' EXIT
cd "$folder"
export PROGRAM="$project/tmp/main" PORT="${PORT:-18080}"
if ! "$project/test/large_election.py" 40000 2>log; then
  tail -n 40 log
  exit 1
fi

echo "All 40,000 ballots were counted as they were cast."
