#!/bin/sh
# Runs the built program on every kind of thing that a batch's location can lead to, and on
# locations that a check could misread.
. "$(dirname "$0")/harness.sh"

register '"reruns": 0' "$(team ads 30 '"printf", "%s"')"

# The runner's input and its descriptor 7 are pipes.
gate_on_location() { echo BAD | gate -- "$location" 7<&0; }

expect_refused() {
  step="$location is refused"
  expect_exit 2 gate_on_location
  grep -qF "isn't a file or a folder" err
  [ ! -e results ]
}

expect_not_found() {
  step="$location is not found"
  expect_exit 2 gate_on_location
  grep -F "can't find" err | grep -qF -- "$location"
  [ ! -e results ]
}

expect_checked() {
  step="$location is checked"
  expect_exit 0 gate_on_location
  [ "$(cat results/ads.1.log)" = "$location" ]
  [ "$(wc -l < err)" = 1 ]
}

# by_every_route EXPECTATION TARGET: directly, by a link, and by a chain through a linked folder.
by_every_route() {
  rm -f link folder/chain
  ln -s "$2" link
  ln -s ../link folder/chain
  for location in "$2" link "$PWD/link" linked_folder/chain; do "$1"; done
}

mkdir folder
ln -s folder linked_folder
ln -s loop loop
echo id > file
mkfifo pipe ./-pipe
python3 -c 'import socket; socket.socket(socket.AF_UNIX).bind("socket")'

for target in pipe socket /dev/null /dev/zero /dev/stdin //dev/./stdin /dev/fd/7 /proc/self/fd/0 \
  /proc/thread-self/fd/0; do
  by_every_route expect_refused "$target"
done

for location in -pipe /proc/thread-self/fd/0; do expect_refused; done

for target in file folder . /; do by_every_route expect_checked "$target"; done

ln -s ../file folder/outside
for location in folder/ folder/./outside folder/./../file linked_folder/../file; do
  expect_checked
done

location=$(printf 'not \377 UTF-8')
touch "$location"
expect_checked

for target in missing loop file/below file/ missing/../file 'say "no"' s3:lake; do
  by_every_route expect_not_found "$target"
done

# A link to a URL is a path that leads nowhere.
ln -s s3://lake/orders remote
for location in remote "$(printf %05000d 0)"; do expect_not_found; done

for location in s3://lake/orders dbfs:/mnt/orders "https://example.com/$(printf %05000d 0)"; do
  expect_checked
done

step="after --, a batch's name isn't taken for an option"
echo name > ./--help
register '"reruns": 0' "$(team ads 60 '"grep", "--", "^id,"')"
expect_exit 1 gate -- --help
grep -qF rejected out

step='nor does a check take it for one, though grep would exit with 0 if it were given --help'
register '"reruns": 0' "$(team ads 60 '"grep", "^id,"')"
expect_exit 1 gate -- --help
grep -qF rejected out

step='nor for an assignment, which awk would make before it passed its empty input'
mkdir dt=2027-01-07
echo 1,BAD > dt=2027-01-07/part.csv
register '"reruns": 0' "$(team ads 60 '"awk", "/BAD/ {exit 1}"')"
expect_exit 1 gate dt=2027-01-07/part.csv
grep -qF rejected out

step='a piped batch is refused, since a check has no input and this one would find it in order'
register '"reruns": 0' "$(team ads 60 '"sort", "-c"')"
for stream in - /dev/stdin; do printf 'b\na\n' | expect_exit 2 gate "$stream"; done

step='so is one whose pipe has another name'
ln -s /dev/stdin input
register '"reruns": 0' "$(team ads 60 '"sh", "-c", "! grep -q BAD \"$0\""')"
echo BAD | expect_exit 2 gate input
grep -qF "isn't a file or a folder" err
