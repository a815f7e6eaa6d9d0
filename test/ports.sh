#!/bin/sh
# Releases a project that moves a value whose type leaves out 0, and checks what it prints.
set -eu
package=$(cd "$(dirname "$0")/.." && pwd)
scratch=$(mktemp -d)
trap 'rm -rf "$scratch"' EXIT

cd "$scratch"
stet new app tool empty >/dev/null
cd app
stet add "$package" local/namespace >/dev/null
cat >src/main.stet <<'END'
import local/namespace { Namespace }

type Port = Int where 1 <= it <= 65535

fn main() {
  var config = Namespace<Port>.new()
  config.create_value("/port", 443)
  config.move("/port", "/https")
  Console.print("{config.get("/https")}")
}
END

stet release
[ "$(out/main)" = 443 ]
