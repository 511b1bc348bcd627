#!/bin/sh
# Tests the output and exit codes of the built program, $PROGRAM. It runs in an empty folder.
set -eu

# Runs a command, saves what it prints in the files out and err, and checks its exit code.
expect_exit() {
  expected_code=$1
  shift
  code=0
  "$@" > out 2> err || code=$?
  if [ "$code" != "$expected_code" ]; then
    echo "$*: expected exit code $expected_code, but got $code: $(cat err)"
    exit 1
  fi
}

expect_text() {
  grep -qF -- "$2" "$1" || { echo "expected '$2' in $1, but got: $(cat "$1")"; exit 1; }
}

mkdir shop
echo 'from . import ui' > shop/db.py
touch shop/__init__.py shop/ui.py
printf 'layer screens: shop.ui\nlayer storage: shop.db\n' > rules
expect_exit 1 "$PROGRAM" shop rules
expect_text out '  shop/db.py:1: imports shop.ui'

# A package gets its real name, even when it's given as a dot.
(
  cd shop
  expect_exit 1 "$PROGRAM" . ../rules
  expect_text out '  db.py:1: imports shop.ui'
)

# However the folder is spelled, the report's path leads to the file.
for start in '' ./ .// ././ shop/../ "$PWD/" "/$PWD//"; do
  for end in '' / // /. /./; do
    expect_exit 1 "$PROGRAM" "${start}shop$end" rules
    printed=$(sed -n 's/^  \(.*\):1: imports shop.ui$/\1/p' out)
    [ "$printed" -ef shop/db.py ] || { echo "${start}shop$end gave the path $printed"; exit 1; }
  done
done

# A link to a file hides nothing, even by way of the folder above. An unused link out is no trouble.
touch no-rules shop/version.txt
ln -s ../shop/version.txt shop/VERSION
ln -s "$PWD/shop/VERSION" shop/RELEASE
ln -s .. shop/assets
echo 'from shop import VERSION, RELEASE' > shop/ui.py
expect_exit 0 "$PROGRAM" shop no-rules
expect_text out 'and 2 imports'
[ ! -s err ] || { echo "unexpected warning: $(cat err)"; exit 1; }

# A link out of the folder isn't read, and a pipe isn't waited for.
touch outside.py
ln -s ../outside.py shop/link.py
mkfifo shop/pipe.py
expect_exit 2 "$PROGRAM" shop rules
expect_text out 'because of 2 errors'

expect_exit 2 "$PROGRAM" missing rules
expect_text err 'no such file or folder'

expect_exit 0 "$PROGRAM" --help
expect_text out usage
expect_text out 'keep '
