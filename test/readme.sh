#!/bin/bash
# Runs each of README.md's examples in a new program, and compares what it prints with the text
# that follows it.
set -eu
package=$PWD
work=$(mktemp -d)
trap 'rm -rf "$work"' EXIT
cd "$work"

awk '
  /^```stet$/ { file = "example" ++count ".stet"; next }
  /^```text$/ { file = "example" count ".txt"; next }
  /^```$/ { file = ""; next }
  file { print > file }
' "$package/README.md"

stet new app tool empty > /dev/null
cd app
stet add "$package" local/wayfinder > /dev/null
for example in ../example*.stet; do
  cp "$example" src/main.stet
  stet run src/main.stet > ../printed.txt
  diff "${example%.stet}.txt" ../printed.txt
done
