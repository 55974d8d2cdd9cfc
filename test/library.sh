#!/bin/sh
# Uses the library as another project would: adds it as a package, and calls it from there.
set -eu

library=$(cd "$(dirname "$0")/.." && pwd)
work=$(mktemp -d)
trap 'rm -rf "$work"' EXIT
cd "$work"

stet new caller tool empty
cd caller
stet add "$library" seeds/sowing
