#!/bin/sh
# Installs the package in another project, and runs each of the README's examples there. An
# example's comments are what it has to print.
set -eu

package=$PWD
project=$(mktemp -d)
trap 'rm -rf "$project"' EXIT
cd "$project"
cp "$package/package.stet" .
stet add "$package" local/atms

awk '
  /^```stet/ { file = "example" ++count ".stet"; next }
  /^```/ { file = "" }
  file { print > file }
' "$package/README.md"

for example in example*.stet; do
  sed -n 's|.*// ||p' "$example" > expected
  stet run "$example" > printed
  diff expected printed
done
