#!/bin/sh
# Runs the built program on every kind of thing that a batch's location can lead to.
. "$(dirname "$0")/harness.sh"

register '"reruns": 0' "$(team ads 30 '"printf", "%s"')"

# The runner's input and its descriptor 7 are pipes.
gate_on_location() { echo BAD | gate -- "$location" 7<&0; }

expect_refused() {
  step="$location is refused"
  expect_exit 2 gate_on_location
  grep -qF "isn't a file or a folder" err
  [ ! -e results ]
}

expect_not_found() {
  step="$location is not found"
  expect_exit 2 gate_on_location
  grep -F "can't find" err | grep -qF -- "$location"
  [ ! -e results ]
}

expect_checked() {
  step="$location is checked"
  expect_exit 0 gate_on_location
  [ "$(cat results/ads.1.log)" = "$location" ]
  [ "$(wc -l < err)" = 1 ]
}

# by_every_route EXPECTATION TARGET: directly, by a link, and by a chain through a linked folder.
by_every_route() {
  rm -f link folder/chain
  ln -s "$2" link
  ln -s ../link folder/chain
  for location in "$2" link "$PWD/link" linked_folder/chain; do "$1"; done
}

mkdir folder
ln -s folder linked_folder
ln -s loop loop
echo id > file
mkfifo pipe ./-pipe
python3 -c 'import socket; socket.socket(socket.AF_UNIX).bind("socket")'

for target in pipe socket /dev/null /dev/zero /dev/stdin //dev/./stdin /dev/fd/7 /proc/self/fd/0 \
  /proc/thread-self/fd/0; do
  by_every_route expect_refused "$target"
done

for location in -pipe /proc/thread-self/fd/0; do expect_refused; done

for target in file folder . /; do by_every_route expect_checked "$target"; done

ln -s ../file folder/outside
for location in folder/ folder/./outside folder/./../file linked_folder/../file; do
  expect_checked
done

location=$(printf 'not \377 UTF-8')
touch "$location"
expect_checked

for target in missing loop file/below file/ missing/../file 'say "no"' s3:lake; do
  by_every_route expect_not_found "$target"
done

# A link to a URL is a path that leads nowhere.
ln -s s3://lake/orders remote
for location in remote "$(printf %05000d 0)"; do expect_not_found; done

for location in s3://lake/orders dbfs:/mnt/orders "https://example.com/$(printf %05000d 0)"; do
  expect_checked
done
