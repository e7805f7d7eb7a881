#!/bin/sh
# Makes each example in README.md and EXAMPLES.md the main program of a tool that imports the package,
# and checks that it prints what its comments say. With the argument `release`, it releases each one.
. test/support/importing.sh
step=${1:-build}
examples=0
cat README.md EXAMPLES.md >"$scratch/pages.md"

next_example() {
  examples=$((examples + 1))
  awk -v wanted="$examples" '
    /^```/ { is_inside = $0 == "```stet" && ++seen == wanted; next }
    is_inside
  ' "$scratch/pages.md" >"$scratch/example.stet"
  new_tool "example$examples" <"$scratch/example.stet"
  check_tool "$step" "$@"
}

next_example "M31, take 2" "M42, take 1"
next_example "the script died" "calibrated M31" "calibrated M31"
next_example "dropped 57" "exposure 58" "exposure 59" "exposure 60"
next_example "the camera died" "received M31" "swept 1048576 bytes"
next_example "dropped k1p251g1" "dropped k1p250g1" "dropped k1p251g2"

if [ "$(grep -c '^```stet$' "$scratch/pages.md")" != "$examples" ]; then
  echo "README.md or EXAMPLES.md has an example that this script doesn't check" >&2
  exit 1
fi
