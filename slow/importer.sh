#!/bin/sh
# A project that imports the package proves part of it again, for its own type and without
# proofs/found. So a proof that passes here can still fail there. Run this after changing one.
set -eu
package=$(cd "$(dirname "$0")/.." && pwd)
scratch=$(mktemp -d)
trap 'rm -rf "$scratch"' EXIT

try_with() {
  rm -rf "$scratch/app"
  cd "$scratch"
  stet new app tool empty >/dev/null
  cd app
  stet add "$package" local/namespace >/dev/null
  rm -f src/main.tests
  cat >src/main.stet <<END
import local/namespace { Namespace }

fn main() {
  var space = Namespace<$1>.new()
  space.create_folder("/a")
  space.create_value("/a/x", $2)
  space.create_link("/link", "a/x")
  space.replace("/link", $2)
  _ = (space.resolve("/link"), space.inspect("/link"), space.explain("/link"))
  _ = space.get("/link")
  space.move("/a", "/b")
  space.mount("/b", "/")
  _ = (space.list("/"), space.mounts(), space.audit())
  space.unmount("/")
  space.remove("/link")
  space.remove_all("/b")
}
END
  stet prove --fresh
}

try_with Text '"x"'
try_with 'List<F64>' '[1.0]'
try_with '(Bool, u8?)' '(true, none)'
stet prove deps
