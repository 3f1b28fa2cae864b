#!/bin/sh
# Adds the package to a new program, as README.md says to, and releases that. A release holds
# another package's code to other rules than its own, so the demo and the tests can't show this.
set -eu

package=$PWD
folder=$(mktemp -d)
trap 'rm -rf "$folder"' EXIT
cd "$folder"
stet new . tool empty > /dev/null
rm -f src/*.tests
stet add "$package" local/livediff > /dev/null

# Releases src/main.stet, and checks what it prints.
release_prints() {
  stet release
  printed=$(out/main)
  if [ "$printed" != "$1" ]; then
    echo "it printed '$printed', and not '$1'"
    exit 1
  fi
}

sed -n '/^```stet$/,/^```$/{/^```/!p;}' "$package/README.md" > src/main.stet
release_prints "mark lines 1..3
bread, milk, eggs"
