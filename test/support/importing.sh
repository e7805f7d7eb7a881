# For the scripts that use the package from a separate program. They start at the project's top.
set -eu
package=$PWD
scratch=$(mktemp -d)
trap 'rm -rf "$scratch"' EXIT

# Makes a new tool in $tool, as README.md says, whose main program is the standard input.
new_tool() {
  tool=$scratch/$1
  stet new "$tool" tool empty >/dev/null
  cat >"$tool/src/main.stet"
  (cd "$tool" && stet add "$package" observatory/mortalheap >/dev/null)
}

# Builds that tool, by `build` or by `release`, and checks that it prints the lines given.
check_tool() {
  if [ "$1" = release ]; then
    # A user's machine has none of this one's proofs, so the cache is left out.
    (cd "$tool" && stet release --fresh)
  else
    (cd "$tool" && mkdir out && stet build src/main.stet --dev -o out/main)
  fi
  shift
  "$tool/out/main" >"$scratch/printed"
  printf '%s\n' "$@" | diff - "$scratch/printed"
}
