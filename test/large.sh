#!/bin/bash
# Runs the built program on a very deep tree, on a long index, on many batches and downloads to
# merge, and on a large tree that it's killed partway through.
set -eu

# The path is twice as long as PATH_MAX.
mkdir deep
(
  cd deep
  layers=$(printf 'New Folder/%.0s' {1..100})
  for _ in {1..8}; do mkdir -p "$layers" && cd "$layers"; done
  echo burials > a
)
echo yes | "$PROGRAM" apply deep > /dev/null
test "$(ls -A deep)" = a

mkdir -p long/Export
touch long/Export/p1.jpg
yes 'Smith,12/3/1841,Ashby/p1.jpg' | head -c 200000000 > long/index.csv
test "$("$PROGRAM" preview long | grep -c 'may break')" = 0
echo 'Jones,Export/p1.jpg' >> long/index.csv
"$PROGRAM" preview long | grep -F 'index.csv  [its links may break: it mentions a path' > /dev/null
rm -r long

# Half the batches clash with a large scan, one of them only in its last byte.
mkdir -p batches/Elton batches/{Download,Export}\ \({1..9}\)/Elton
touch batches/Elton/p{1..5000}.jpg
truncate -s 100M batches/{.,Download\ \({1..9}\)}/Elton/map.tif
printf x | dd of='batches/Download (9)/Elton/map.tif' bs=1 seek=$((100 * 2 ** 20 - 1)) status=none
for batch in {1..9}; do touch "batches/Export ($batch)/Elton/$batch-"{1..500}.jpg; done
echo yes | "$PROGRAM" apply batches --merge > report
test "$(grep -c 'same contents' report)" = 8
grep -qxF '  Download (9)/Elton/map.tif  and  Elton/map.tif  [different contents]' report
test "$(ls -A batches | wc -l)" = 10
test "$(ls -A batches/Elton | wc -l)" = 9501
rm -r batches

# Each parish has a download that merges, one that clashes, and a folder whose number is a year.
mkdir -p downloads/P{1..200}
for parish in P{1..200}; do
  mkdir -p "downloads/$parish ("{1,2,1841}")/$parish"
  touch "downloads/$parish"{/a," (1)/$parish/b"," (2)/$parish/"{a,c}," (1841)/$parish/d"}
done
echo yes | "$PROGRAM" apply downloads --merge > report
test "$(grep -c 'same contents' report)" = 200
test "$(ls -A downloads | wc -l)" = 600
test "$(ls downloads/P{1..200}/{a,b} downloads/*\(2\)/*/{a,c} downloads/*\(1841\)/*/d | wc -l)" = 1000
rm -r downloads

for parish in {1..500}; do
  folder="large/Export/Parish $parish/Parish $parish"
  mkdir -p "$folder"
  touch "$folder/Thumbs.db" "$folder"/p{1..40}.jpg
  echo "<img src='Parish $parish/p1.jpg'>" > "$folder/../index.htm"
done

code=$("$PROGRAM" preview large | sed -n 's/.*--approve //p')
"$PROGRAM" apply large --approve "$code" &
while kill -0 $! 2> /dev/null && [ -e 'large/Export/Parish 1/Parish 1/p1.jpg' ]; do :; done
kill -KILL $! 2> /dev/null || true
wait $! || true
"$PROGRAM" resume large

test "$(ls -A large | wc -l)" = 500
for parish in {1..500}; do
  test "$(ls -A "large/Parish $parish" | wc -l)" = 41
  test "$(< "large/Parish $parish/index.htm")" = "<img src='p1.jpg'>"
done
