#!/bin/sh
# Adds the package to a new program that allows no panics, and proves and runs README.md's examples.
set -eu

package=$PWD
scratch=$(mktemp -d)
trap 'rm -rf "$scratch"' EXIT

cd "$scratch"
stet new user tool empty
cd user
stet add "$package" local/meters

# Takes an example's number, from 1, and leaves its output in the file `printed`.
run_example() {
  {
    echo 'must not panic'
    awk -v wanted="$1" '
      /^```/ { inside = $0 == "```stet" && ++seen == wanted; next }
      inside
    ' "$package/README.md"
  } > src/main.stet
  stet prove
  stet run > printed
}

run_example 1
diff printed - <<'END'
left: -12.0 dB
right: peak 1, 1 overload
END

run_example 2
diff printed - <<'END'
event 0: at 0.001 s for 0.003 s, peak 3
event 1 was dropped
event 2: at 0.009 s for 0.001 s, peak 5
event 3: at 0.012 s for 0.002 s, peak 7
event 4: at 0.016 s for 0.001 s, peak 8
event 5: at 0.018 s for 0.001 s, peak 9
END
