#!/bin/sh
# Releases exhibits from new projects of their own, by README.md's steps, and runs them.
#
# A release proves the package's claims again, for just the calls that its program makes, and
# without this folder's proofs/found/. So a proof that only just passes here can fail there.
set -eu

package=$(cd "$(dirname "$0")/.." && pwd)
work=$(mktemp -d)
trap 'rm -rf "$work"' EXIT
cd "$work"

# Releases the program on standard input as NAME/out/NAME. With --fresh, a proof that this machine
# happens to have cached can't hide a failure.
release() (
  echo "releasing $1"
  stet new "$1" tool empty >/dev/null
  cd "$1"
  sed 's|^import borders|import museum/borders|' >src/main.stet
  stet add "$package" museum/borders
  stet needs src/main.stet --fix
  stet release --fresh -o "out/$1"
)

# Runs a released program, which has to print just the lines on standard input.
expect() {
  "$1/out/$1" </dev/null >printed
  diff - printed
}

# Prints README.md's first block in a language.
first_block() {
  awk -v fence="\`\`\`$1" 'found && /^```/ { exit } found; $0 == fence { found = 1 }' \
    "$package/README.md"
}

first_block stet | release example
first_block text | expect example

release every_call <"$package/slow/every_call.stet"
expect every_call <<END
1 3 2 0 1 2
1 2 4
1 2
1 3 2
2
disputed (Avar, Bren)
5 entries
END

# It loads the small atlas that every_call saved.
release kiosk <"$package/slow/kiosk.stet"
echo "1 3 2 0 1 2" | expect kiosk

echo "every exhibit was released, and printed what it should"
