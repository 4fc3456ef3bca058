#!/bin/sh
# Runs each example in README.md. A comment after a print lists what that line has to show.
set -eu
folder=tmp/readme
rm -rf $folder
mkdir -p $folder
trap 'rm -rf $folder' EXIT

# Inside its own folder, the package is imported without a scope.
awk -v folder=$folder '
  /^```stet$/ { file = folder "/line_" NR ".stet"; next }
  /^```$/ { file = "" }
  file { sub("^import video/", "import "); print > file }
' README.md

for example in $folder/*.stet; do
  stet run "$example" > $folder/printed
  sed -n 's|^ *Console.print(.*)  // ||p' "$example" > $folder/promised
  paste $folder/promised $folder/printed | awk -F '\t' -v example="$example" '
    {
      count = split($1, values, " and ")
      is_right = count > 0
      for (i = 1; i <= count; i++) if (!index(" " $2 " ", " " values[i] " ")) is_right = 0
      if (!is_right) { print example " printed \"" $2 "\", and not " $1; exit 1 }
    }
  '

  # An example mustn't teach a call for which the compiler copies a whole buffer.
  stet check "$example" --copies > $folder/copies
  if grep 'repack(.*‹copy›' $folder/copies; then exit 1; fi
done
