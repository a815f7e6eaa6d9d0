# The scripts that import the package source this, which leaves them in a new, empty project that has
# added it. The project is removed when they exit. With no #! line, this isn't run as a test.
package=$(cd "$(dirname "$0")/.." && pwd)
scratch=$(mktemp -d)
trap 'rm -rf "$scratch"' EXIT

cd "$scratch"
stet new app tool empty >/dev/null
cd app
stet add "$package" local/namespace >/dev/null
rm -f src/main.tests
