#!/bin/sh
# Tests the output and exit codes of the built program, $PROGRAM. It runs in an empty folder.
set -eu

# Runs a command, saves what it prints in the files out and err, and checks its exit code.
expect_exit() {
  expected_code=$1
  shift
  code=0
  "$@" > out 2> err || code=$?
  if [ "$code" != "$expected_code" ]; then
    echo "$*: expected exit code $expected_code, but got $code: $(cat err)"
    exit 1
  fi
}

expect_text() {
  grep -qF -- "$2" "$1" || { echo "expected '$2' in $1, but got: $(cat "$1")"; exit 1; }
}

cat > schedule <<'END'
keep 7 years after year end: {client}/{year}
year end 31 March: Acme
END
mkdir -p clients/Acme/2018 clients/Acme/2026
echo old > clients/Acme/2018/accounts
echo new > clients/Acme/2026/accounts

expect_exit 0 "$PROGRAM" clients schedule --on 2027-01-08
expect_text out '4 B  1 file  Acme/2018/'

# A copy with other dates gets the same report.
mv out original
cp -R clients copy
touch -d 1990-01-01 copy/Acme/2026/accounts copy/Acme/2026
touch -d 2090-01-01 copy/Acme/2018/accounts copy/Acme/2018
expect_exit 0 "$PROGRAM" copy schedule --on 2027-01-08
diff original out

# Real links: a hard one, and a symbolic one that leaves the tree and comes back by another name.
mkdir clients/Acme/2015 clients/Acme/2016 clients/Acme/2017
echo lease > clients/Acme/2015/lease
echo deed > clients/Acme/2016/deed
ln clients/Acme/2015/lease clients/Acme/2026/lease
ln -s clients alias
ln -s "$PWD/alias/Acme/2016/deed" clients/Acme/2026/deed
ln -s /dev/null clients/Acme/2026/outside
expect_exit 0 "$PROGRAM" alias/ schedule --on 2027-01-08
expect_text out 'due 2033-04-01  line 1  Acme/2015/lease  (linked from Acme/2026/lease)'
expect_text out 'due 2033-04-01  line 1  Acme/2016/deed  (linked from Acme/2026/deed)'
expect_text out 'Acme/2026/outside leads out of the tree'

# A folder outside the tree links back in, below a name that isn't text.
mkdir -p clients/Acme/2014 "bundle/$(printf 'caf\351')"
echo will > clients/Acme/2014/will
ln -s ../../clients/Acme/2014/will "bundle/$(printf 'caf\351')/will"
ln -s "$PWD/bundle" clients/Acme/2026/bundle
expect_exit 0 "$PROGRAM" clients schedule --on 2027-01-08
expect_text out 'due 2033-04-01  line 1  Acme/2014/will  (linked from Acme/2026/bundle)'

# A name that isn't text is followed and shown exactly, and a named pipe doesn't hang the survey.
odd_name=$(printf 'caf\351\n.pdf')
echo odd > "clients/Acme/2017/$odd_name"
ln -s "../2017/$odd_name" clients/Acme/2026/odd
mkfifo clients/Acme/2018/pipe
expect_exit 1 "$PROGRAM" clients schedule --on 2027-01-08
expect_text out '"Acme/2017/caf\xe9\x0a.pdf"  (linked from Acme/2026/odd)'
expect_text out 'a pipe, socket or device  Acme/2018/pipe'
[ "$(sed -n 4p out)" = '  none' ]

# The round from listing to deleting, with names that need quotes, in a folder whose own isn't text.
office=$(printf 'B\374ro')
mkdir -p "$office/Acme/2010" "$office/Acme/2011" "$office/Acme/2012" "$office/Acme/2023"
for name in lease "$odd_name" 'a, "b"' 'c\x0a' '-r ' '*'; do echo old > "$office/Acme/2011/$name"; done
ln -s ../2011/lease "$office/Acme/2023/lease"
ln -s ../2023 "$office/Acme/2011/later"
ln -s ../2010 "$office/Acme/2012/prior"
expect_exit 0 "$PROGRAM" "$office" schedule --on 2024-06-01 --list
grep -v '^./Acme/2012/,' out > list.csv
expect_exit 1 "$PROGRAM" "$office" schedule --on 2024-06-01 --check list.csv --paths
xargs -0 -r rm -r -- < out
[ "$(cd "$office/Acme" && echo * */*)" = '2010 2011 2012 2023 2011/lease 2012/prior 2023/lease' ]
expect_exit 1 "$PROGRAM" "$office" schedule --on 2024-06-01 --check list.csv
expect_text out './Acme/2010/,needed,./Acme/2012/prior'
[ "$(grep -c ',gone,$' out)" = 6 ]

# Ignored files come and go after the list is made, and those in a cleared folder go with it.
{ cat schedule; printf '%s\n' 'ignore: thumbs.db' 'ignore: ~$*' 'ignore: Icon?'; } > ignoring
mkdir -p viewed/Acme/2010 viewed/Acme/2023
echo old | tee viewed/Acme/2010/accounts viewed/Acme/2010/Thumbs.db > viewed/Acme/Thumbs.db
expect_exit 0 "$PROGRAM" viewed ignoring --on 2024-06-01 --list
mv out list.csv
rm viewed/Acme/2010/Thumbs.db
echo new | tee "viewed/Acme/2010/~\$$odd_name" > "viewed/Acme/2010/$(printf 'Icon\r')"
expect_exit 0 "$PROGRAM" viewed ignoring --on 2024-06-01 --check list.csv --paths
xargs -0 -r rm -r -- < out
[ "$(cd viewed/Acme && echo *)" = '2023 Thumbs.db' ]

# A report that can't be written isn't a success.
code=0
"$PROGRAM" copy schedule > /dev/full 2> err || code=$?
[ "$code" = 2 ]

expect_exit 2 "$PROGRAM" missing schedule
expect_text err 'no such file or folder'

expect_exit 0 "$PROGRAM" --help
expect_text out usage
