#!/bin/sh
# Adds the package to a new program that allows no panics, and proves and runs README.md's example.
set -eu

package=$PWD
scratch=$(mktemp -d)
trap 'rm -rf "$scratch"' EXIT

cd "$scratch"
stet new user tool empty
cd user
stet add "$package" local/meters
{
  echo 'must not panic'
  sed -n '/^```stet$/,/^```$/p' "$package/README.md" | grep -v '^```'
} > src/main.stet
stet prove

stet run > printed
diff printed - <<'END'
left: -12.0 dB
right: peak 1, 1 overload
END
