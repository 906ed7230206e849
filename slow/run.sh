#!/bin/sh
# Runs the named scripts, or all of those in slow/, as `stet test --scripts` runs those in test/.
# Each takes minutes, so the gate leaves them out. Run this from the project's top, after
# `stet build`.
set -e
export PROGRAM="${PROGRAM:-$PWD/tmp/main}" PORT="${PORT:-8099}"
export URL="http://127.0.0.1:$PORT"
[ $# -gt 0 ] || set -- slow/*.stet

folder=$(mktemp -d)
trap 'rm -rf "$folder"' EXIT
for script in "$@"; do
  stet build "$script" -o "$folder/script"
  (cd "$folder" && ./script)
  rm -rf "$folder/data" "$folder/server.log"
  echo "$script passed"
done
