#!/bin/sh
# Runs each of README.md's examples in a program that has added the package. It must print what the
# block of text after it shows.
set -eu

package=$PWD
folder=$(mktemp -d)
trap 'rm -rf "$folder"' EXIT
stet new "$folder/user" tool empty > /dev/null
cd "$folder/user"
stet add "$package" me/totalmap > /dev/null

awk -v folder="$folder" '
  /^```stet$/ { count += 1; file = folder "/" count ".stet"; next }
  /^```text$/ { file = folder "/" count ".shown"; next }
  /^```$/ { file = ""; next }
  file { print > file }
' "$package/README.md"

for example in "$folder"/*.stet; do
  cp "$example" src/main.stet
  stet run src/main.stet > "$folder/printed"
  diff "${example%.stet}.shown" "$folder/printed"
done
