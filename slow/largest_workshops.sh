#!/bin/sh
# Runs test/large_workshop.py with many products, many lines, and many tallies of each product.
# Reporting those takes about three minutes, so the gate leaves this out. Run `stet build` first.
set -e
project=$(cd "$(dirname "$0")/.." && pwd)
export PROGRAM="$project/tmp/main" PORT="${PORT:-8085}"
export URL="http://127.0.0.1:$PORT"
folder=$(mktemp -d)
trap 'rm -r "$folder"' EXIT
cd "$folder"

DATA=many-products "$project/test/large_workshop.py" 40 1000 1
DATA=many-lines "$project/test/large_workshop.py" 100 200 1
DATA=many-tallies "$project/test/large_workshop.py" 20 2 1000
