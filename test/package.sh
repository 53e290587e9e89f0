#!/bin/sh
# Uses the library from a project of its own, as README.md says to. It runs in an empty folder.
set -eu

library=$(dirname "$0")/..
stet new app tool empty
cd app
stet add "$library" shop/stocking

sed 's#^import \.\./stocking$#import shop/stocking#; s#^import \.\./#import shop/stocking/#' \
  "$library/examples/demo.stet" > src/main.stet
stet run src/main.stet > out
grep -qx 'Leave out Angelfish or Neon tetra.' out
grep -qx '  Angelfish, from 1 to 0: predation, with Neon tetra' out
grep -qx 'Aim for 25.5 °C.' out
grep -qx 'Buy 5 Neon tetra.' out

# Each module in README.md's table can be imported.
modules=$(sed -n '/^| Module /,/^$/p' "$library/README.md" | cut -d'|' -f2 | grep '`' | tr -d '`,')
[ -n "$modules" ]
for module in $modules; do
  [ "$module" = stocking ] || echo "import shop/stocking/$module"
done > src/main.stet
echo 'fn main() {}' >> src/main.stet
stet check
