#!/bin/sh
# Tests the output and exit codes of the built program, $PROGRAM. It runs in an empty folder.
set -eu

# Runs a command, saves what it prints in the files out and err, and checks its exit code.
expect_exit() {
  expected_code=$1
  shift
  code=0
  "$@" > out 2> err || code=$?
  if [ "$code" != "$expected_code" ]; then
    echo "$*: expected exit code $expected_code, but got $code: $(cat err)"
    exit 1
  fi
}

expect_text() {
  grep -qF -- "$2" "$1" || { echo "expected '$2' in $1, but got: $(cat "$1")"; exit 1; }
}

mkdir -p 'inbox/New Folder/Ashby/Ashby'
echo baptisms > 'inbox/New Folder/Ashby/Ashby/Ashby'
expect_exit 0 "$PROGRAM" preview inbox
expect_text out 'New Folder/  [a wrapper, unwrapped]'

echo map > map
ln -s ../../map 'inbox/New Folder/outside'
ln -s 'New Folder/Ashby/Ashby/Ashby' inbox/latest
echo yes | expect_exit 0 "$PROGRAM" apply inbox
expect_text out 'New Folder/Ashby/Ashby/Ashby  ->  Ashby/Ashby'
expect_text inbox/Ashby/Ashby baptisms
expect_text inbox/latest baptisms
test "$(readlink inbox/outside)" = ../map
test "$(LC_ALL=C ls -A inbox | tr '\n' ' ')" = 'Ashby latest outside '

# A name needn't be UTF-8, a pipe is moved unopened, and a rewritten file keeps its mode.
parish=$(printf 'Tr\351guier')
mkdir -p "odd/$parish/Export/1841"
mkfifo "odd/$parish/Export/1841/pipe.htm"
printf '1 FILE %s\\Export\\1841\\pipe.htm\r\n' "$parish" > odd/tree.ged
chmod 440 odd/tree.ged
echo yes | expect_exit 0 "$PROGRAM" apply odd --join
test -p "odd/$parish - 1841/pipe.htm"
printf '1 FILE %s - 1841\\pipe.htm\r\n' "$parish" | cmp - odd/tree.ged
test "$(stat -c %a odd/tree.ged)" = 440

# A page that's open stops a run. The journal can be resumed, but a copy of it has to be approved.
mkdir -p stopped/Export
echo '[a](Export/a)' > stopped/i.md
echo yes | expect_exit 3 "$PROGRAM" apply stopped 3>> stopped/i.md
cp -a stopped copied
expect_exit 1 "$PROGRAM" resume copied < /dev/null
expect_text out 'remove Export/'
expect_exit 0 "$PROGRAM" resume stopped < /dev/null
expect_text stopped/i.md '[a](a)'

# So does one that's put back from a backup, which ext4 usually gives the same inode number.
mkdir -p restored/Export
echo '[a](Export/a)' > restored/i.md
echo yes | expect_exit 3 "$PROGRAM" apply restored 3>> restored/i.md
cp -a restored/.unwrap-folders backup
sleep 0.1  # The disk's clock moves in ticks.
rm -r restored/.unwrap-folders
cp -a backup restored/.unwrap-folders
expect_exit 1 "$PROGRAM" resume restored < /dev/null
expect_text out 'may have come from someone else'

expect_exit 2 "$PROGRAM" preview missing
expect_text err 'no such file or folder'

expect_exit 0 "$PROGRAM" --help
expect_text out usage
