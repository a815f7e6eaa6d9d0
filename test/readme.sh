#!/bin/sh
# Releases README.md's example as a project that imports the package, and checks what it prints.
set -eu
package=$(cd "$(dirname "$0")/.." && pwd)
scratch=$(mktemp -d)
trap 'rm -rf "$scratch"' EXIT

block() { sed -n "/^\`\`\`$1\$/,/^\`\`\`\$/p" "$package/README.md" | grep -v '^```'; }

cd "$scratch"
stet new app tool empty >/dev/null
cd app
stet add "$package" local/namespace >/dev/null
rm -f src/main.tests
block stet >src/main.stet
stet release
out/main >printed
block text | diff - printed
