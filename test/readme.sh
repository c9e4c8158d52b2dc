#!/bin/sh
# Runs README.md's example as it's printed, and compares all that it prints. It runs in an empty
# folder.
set -eu

awk '/^```/ { inside = $0 == "```console"; next } inside' "$(dirname "$0")/../README.md" > shown

# A command follows a prompt, and takes in the lines of its here-document. The rest is output.
awk 'in_document { print > "commands"; in_document = $0 != "END"; next }
  /^\$ / { print substr($0, 3) > "commands"; in_document = /<<END$/; next }
  { print > "expected" }' shown

fifm() { "$PROGRAM" "$@"; }
. ./commands > printed 2>&1
diff expected printed

# The text says that this prints the correction's table again.
fifm roses report 3 > report
sed -n '/before,after$/,$p' expected | grep , | diff - report
