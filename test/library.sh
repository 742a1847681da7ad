#!/bin/sh
# Adds the library to a new project, as a user would, and runs the README's example there.
set -eu

library=$(cd "$(dirname "$0")/.." && pwd)
work=$(mktemp -d)
trap 'rm -rf "$work"' EXIT

stet new "$work/user" tool empty
cd "$work/user"
stet add "$library" local/fee

sed -n '/^```stet$/,/^```$/p' "$library/README.md" | grep -v '^```' > src/main.stet
stet build src/main.stet --dev -o example
printed=$(./example)
grep -qxF "This prints \`$printed\`." "$library/README.md" || {
  echo "README.md doesn't say that its example prints: $printed"
  exit 1
}
