#!/bin/sh
# Runs the built program, $PROGRAM, on the demo, and on what only a real disk has.
set -eu
cp -R "$(dirname "$0")/../demo/." .

# Runs the program, saves what it prints in the files printed and errors, and checks its exit code.
expect_exit() {
  expected=$1
  shift
  code=0
  "$PROGRAM" "$@" > printed 2> errors || code=$?
  [ "$code" = "$expected" ] || { echo "$*: exit code $code, not $expected: $(cat errors)"; exit 1; }
}

expect_text() {
  grep -qF -- "$2" "$1" || { echo "expected '$2' in $1, but got: $(cat "$1")"; exit 1; }
}

# README.md's example.
expect_exit 0 old new out
expect_text printed 'redirected:   6 (2 folder rules, 1 single address)'
expect_text out/review.csv '"/menu.html","review","split"'
expect_text out/review.csv '"/staff/bo.html","redirect","combined","/team/"'
expect_text out/review.csv '"/index.php","review"'
expect_text out/review.csv '"/","still exists"'
expect_text out/redirects.nginx.conf '"~^/blog/christmas\.html\?" "";'

# A second run changes nothing, until a decision is made.
cp -R out first
expect_exit 0 old new out
diff -r first out
sed -e 's|(46%)\.",""|(46%).","/bread/"|' -e '/christmas/s|it\.",""|it.","none"|' \
  first/review.csv > out/review.csv
expect_exit 0 old new out
expect_text printed 'redirected:   7 (2 folder rules, 2 single addresses)'
expect_text printed 'declined:     1'
expect_text out/redirects.nginx.conf '"~^/menu\.html\?" "/bread/";'

# README.md's example of a list.
expect_exit 0 old new listed --list list.csv
expect_text printed 'redirected:   7 (2 folder rules, 2 single addresses)'
expect_text printed 'visits kept:  1500 of 1600'
expect_text listed/redirects.nginx.conf '"~^/rye\?" "/news/rye/";'
expect_exit 2 old new unwritten --list old
[ ! -e unwritten ]

# A folder may be empty, if wget was told to reject its files.
mkdir old/files old/.git
echo '<a href="files">Files</a> <a href=".git">Source</a>' >> old/menu.html
expect_exit 0 old new out
expect_text printed '11 old addresses'
expect_text out/review.csv '"/files","review","not saved"'

touch blocked
expect_exit 3 old new blocked

ln -s team new/people
expect_exit 2 old new out
expect_text errors 'new/people is a link'

expect_exit 0 --help
expect_text printed usage
