#!/bin/sh
# Releases exhibits from new projects of their own, by README.md's steps, and runs them.
# It also runs each of README.md's examples.
#
# A release proves the package's claims again, for just the calls that its program makes, and
# without this folder's proofs/found/. So a proof that only just passes here can fail there.
#
# It takes about 6 minutes. `slow/release.sh each` also releases a program for each call by itself,
# in about 10 more.
set -eu

package=$(cd "$(dirname "$0")/.." && pwd)
work=$(mktemp -d)
trap 'rm -rf "$work"' EXIT
cd "$work"

# Releases the program on standard input as NAME/out/NAME. With --fresh, a proof that this machine
# happens to have cached can't hide a failure.
release() (
  echo "releasing $1"
  stet new "$1" tool empty >/dev/null
  cd "$1"
  sed 's|^import borders|import museum/borders|' >src/main.stet
  stet add "$package" museum/borders
  stet needs src/main.stet --fix
  stet release --fresh -o "out/$1"
)

# Runs a released program, which has to print just the lines on standard input.
expect() {
  "$1/out/$1" </dev/null >printed
  diff - printed
}

# Prints a block of README.md's nth example: its program, in stet, or the text that it prints.
example() {
  awk -v n="$1" -v fence="\`\`\`$2" '
    /^```/ { count += $0 == "```stet"; found = count == n && $0 == fence; next }
    found' "$package/README.md"
}

# A lemma that needs a list's size to fit, and doesn't require that, is only proved on a second try.
# That passes here, with this remark, but a release may not get so far.
echo "proving the package"
(cd "$package" && stet prove --thorough && stet prove -v >"$work/verdict" 2>&1)
if grep "for values that code can hold" verdict; then
  echo "those lemmas have to require a limit on their lists' sizes" >&2
  exit 1
fi

example 1 stet | release example
example 1 text | expect example

# The other examples are only run. They go in order, since some read what an earlier one saved.
for n in $(seq 2 "$(grep -c '^```stet$' "$package/README.md")"); do
  echo "running example $n"
  example "$n" stet >example/src/main.stet
  (cd example && stet needs src/main.stet --fix && stet run src/main.stet </dev/null >../printed)
  example "$n" text | diff - printed
done

release every_call <"$package/slow/every_call.stet"
expect every_call <<END
1 3 2 0 1 2
1 2 4
1 2
1 3 2
2
disputed (Avar, Bren)
5 entries
END

# It loads the small atlas that every_call saved.
release kiosk <"$package/slow/kiosk.stet"
echo "1 3 2 0 1 2" | expect kiosk

# Releases a program that has only these statements, which can use the bytes `saved`.
release_only() {
  release "only_$1" <<END
import borders
import io

fn main() {
  saved = io.read("borders.atlas")
  $2
}
END
}

if [ "${1-}" = each ]; then
  new="var builder = borders.Builder.new(saved.size, 1)"
  load="atlas = borders.Atlas.load(saved, 6)"
  release_only label "$new; _ = builder.label(:unclaimed)"
  release_only add "$new; builder.add(900, [0])"
  release_only build "_ = borders.Builder.new(saved.size, 1).build()"
  release_only resume "_ = borders.Builder.resume(saved, 6)"
  release_only draw "$load; var cells = [borders.Label(0); 6]; atlas.draw(9, atlas.bounds, edit cells)"
  release_only overview "$load; _ = atlas.overview(900, atlas.bounds, 2)"
  release_only label_at "$load; _ = atlas.label_at(900, 0, 0)"
  release_only timeline "$load; _ = atlas.timeline(0, 0)"
  release_only changes "$load; _ = atlas.changes(900, 1400, atlas.bounds)"
  release_only holder "$load; _ = atlas.holder(0)"
  release_only entry_count "$load; _ = atlas.entry_count()"
  release_only save "$load; _ = atlas.save()"
fi

echo "every exhibit was released, and printed what it should"
