#!/bin/sh
# Releases README.md's example as a project that imports the package, and checks what it prints.
set -eu
. "$(dirname "$0")/scratch_project.sh"

block() { sed -n "/^\`\`\`$1\$/,/^\`\`\`\$/p" "$package/README.md" | grep -v '^```'; }

block stet >src/main.stet
stet release
out/main >printed
block text | diff - printed
