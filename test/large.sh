#!/bin/bash
# Runs the built program on a very deep tree, on a long index, and on a large tree that it's killed
# partway through.
set -eu

# The path is twice as long as PATH_MAX.
mkdir deep
(
  cd deep
  layers=$(printf 'New Folder/%.0s' {1..100})
  for _ in {1..8}; do mkdir -p "$layers" && cd "$layers"; done
  echo burials > a
)
echo yes | "$PROGRAM" apply deep > /dev/null
test "$(ls -A deep)" = a

mkdir -p long/Export
touch long/Export/p1.jpg
yes 'Smith,12/3/1841,Ashby/p1.jpg' | head -c 200000000 > long/index.csv
test "$("$PROGRAM" preview long | grep -c 'may break')" = 0
echo 'Jones,Export/p1.jpg' >> long/index.csv
"$PROGRAM" preview long | grep -F 'index.csv  [its links may break: it mentions a path' > /dev/null
rm -r long

for parish in {1..500}; do
  folder="large/Export/Parish $parish/Parish $parish"
  mkdir -p "$folder"
  touch "$folder/Thumbs.db" "$folder"/p{1..40}.jpg
  echo "<img src='Parish $parish/p1.jpg'>" > "$folder/../index.htm"
done

code=$("$PROGRAM" preview large | sed -n 's/.*--approve //p')
"$PROGRAM" apply large --approve "$code" &
while kill -0 $! 2> /dev/null && [ -e 'large/Export/Parish 1/Parish 1/p1.jpg' ]; do :; done
kill -KILL $! 2> /dev/null || true
wait $! || true
"$PROGRAM" resume large

test "$(ls -A large | wc -l)" = 500
for parish in {1..500}; do
  test "$(ls -A "large/Parish $parish" | wc -l)" = 41
  test "$(< "large/Parish $parish/index.htm")" = "<img src='p1.jpg'>"
done
