#!/bin/sh
# Runs test/importer.sh for more types, and then proves the whole package as an importer can. Run
# this after changing a proof.
set -eu
. "$(dirname "$0")/../test/scratch_project.sh"

"$package/test/importer.sh" Setting ':group([:number(1.5)])'
"$package/test/importer.sh" Text '"x"'
"$package/test/importer.sh" 'List<F64>' '[1.0]'
"$package/test/importer.sh" '(Bool, u8?)' '(true, none)'

# A range adds facts to each proof that reads a value, and more of them if it leaves out 0.
"$package/test/importer.sh" 'Int where 1 <= it <= 65535' 443
"$package/test/importer.sh" 'Int where 1 <= it <= 100' 1
"$package/test/importer.sh" 'Int where it > 0' 1
"$package/test/importer.sh" 'Int where it < 0' -1
"$package/test/importer.sh" 'Int where 0 <= it <= 65535' 0
"$package/test/importer.sh" 'F64 where it > 0.0' 1.5
"$package/test/importer.sh" 'Text where 1 <= it.size <= 20' '"x"'

stet prove deps
