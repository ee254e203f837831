#!/bin/sh
# Tries README.md's examples in a new project that has added the package, as a user would. They can
# build in this package's own folder, and yet not there.
set -eu

package=$PWD
project=$(mktemp -d)
trap 'rm -rf "$project"' EXIT
cd "$project"
stet new . tool empty > /dev/null
stet add "$package" you/treeot > /dev/null

# A block of text says what the example before it prints.
mkdir examples outputs
awk '$0 == "```stet" { file = "examples/" ++count ".txt"; next }
  $0 == "```text" { file = "outputs/" count ".txt"; next }
  /^```/ { file = "" }
  file { print > file }' "$package/README.md"

# Runs src/main.stet, and checks what it prints.
prints() {
  printed=$(stet run src/main.stet)
  [ "$printed" = "$1" ] || { printf 'expected:\n%s\ngot:\n%s\n' "$1" "$printed"; exit 1; }
}

# A whole program has to print its block of text, or else what its comments say. Any other example
# only has to build.
for example in examples/*; do
  output=outputs/${example#examples/}
  if [ -f "$output" ]; then
    cp "$example" src/main.stet
    prints "$(cat "$output")"
  elif grep -q '^fn main' "$example"; then
    cp "$example" src/main.stet
    prints "$(sed -n 's|.*Console.print(.*)  // ||p' "$example")"
  else
    { echo 'import you/treeot'; cat "$example"; echo 'fn main() {}'; } > src/main.stet
    prints ''
  fi
done

{
  echo 'import you/treeot'
  cat "$(grep -l 'edit trash' examples/*)" - <<'END'
fn main() {
  var server = treeot.Server.new(treeot.Value.from_json(`{"todo":["card"]}`))
  var trash = List<treeot.Erased>()
  ops = [treeot.delete([:key("todo"), :index(0)])]
  submit(edit server, edit trash, treeot.Submission { client: "Bo", sequence: 0, base: 0, ops })
  Console.print("{trash.map(erased => erased.value.to_json()).join(" ")} is in the trash")
}
END
} > src/main.stet
prints 'Bo erased "card" at ["todo", 0]
"card" is in the trash'
