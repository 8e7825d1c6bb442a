#!/bin/sh
# Tests the output and exit codes of the built program, $PROGRAM. It runs in an empty folder.
set -eu

# Runs a command, saves what it prints in the files out and err, and checks its exit code.
expect_exit() {
  expected_code=$1
  shift
  code=0
  "$@" > out 2> err || code=$?
  if [ "$code" != "$expected_code" ]; then
    echo "$*: expected exit code $expected_code, but got $code: $(cat err)"
    exit 1
  fi
}

expect_text() {
  grep -qF -- "$2" "$1" || { echo "expected '$2' in $1, but got: $(cat "$1")"; exit 1; }
}

cat > gasket <<END
circle top 0 10 8
circle left -9 -5 9 pinned
circle right 9 -5 9 pinned
circle heart 0 0 2
ring top left right
touch heart top left right
END

# A print of the default size is complete, and the same on every run.
expect_exit 0 "$PROGRAM" gasket
expect_text out 'circle left -9 -5 9 pinned'
expect_text circles.svg '>heart</text>'
test "$(wc -c < lace.ppm)" -eq $((17 + 1600 * 1600 * 3))
expect_exit 0 "$PROGRAM" gasket --print again.ppm
cmp lace.ppm again.ppm

# Each example that has no inks gives the expected report and pictures, byte for byte.
examples=$(dirname "$0")/../examples
for example in gasket:1343882399 flower:2892780839 doily:2752927864; do
  expect_exit 0 "$PROGRAM" "$examples/${example%:*}.lace" --size 400
  cat out circles.svg lace.ppm | cksum > sum
  expect_text sum "${example#*:} "
done

# So does the posy, both glossy and with its plates.
expect_exit 0 "$PROGRAM" "$examples/posy.lace" --size 400
cat out circles.svg lace.ppm | cksum > sum
expect_text sum '3258973282 '
expect_exit 0 "$PROGRAM" "$examples/posy.lace" --size 400 --zoom 2 --plates posy
cat out circles.svg lace.ppm posy-madder.ppm posy-indigo.ppm posy-ochre.ppm | cksum > sum
expect_text sum '907116594 '

# No link on a real disk lets a picture replace the layout, or the print replace the diagram.
cp gasket original
ln -s gasket soft
ln gasket hard
ln -s . folder
for link in soft hard folder/gasket; do
  for picture in diagram print; do
    expect_exit 2 "$PROGRAM" gasket "--$picture" "$link"
    expect_text err "the layout and the $picture can't be the same file"
    expect_exit 2 "$PROGRAM" "$link" "--$picture" gasket
    expect_text err "the layout and the $picture can't be the same file"
    cmp gasket original
  done
done
ln -s new.svg dangling
expect_exit 2 "$PROGRAM" gasket --diagram new.svg --print dangling
expect_text new.svg '<svg '

# Plates of the default size go to any folder, and each line gives its plate's black pixels.
mkdir press work
cp "$examples/posy.lace" inked
expect_exit 0 sh -c 'cd work && "$PROGRAM" ../inked --plates ../press/out'
for ink in madder indigo ochre; do
  test "$(wc -c < "press/out-$ink.ppm")" -eq $((17 + 1600 * 1600 * 3))
  zeros=$(LC_ALL=C tr -cd '\000' < "press/out-$ink.ppm" | wc -c)
  expect_text out "plate $ink: $((zeros / 3)) of 2560000 pixels"
done

# The widest marks that fit have four whole squares on each plate, in a view with no lace.
expect_exit 0 "$PROGRAM" inked --center 1000 0 --plates marked --marks 266
for ink in madder indigo ochre; do
  test "$(LC_ALL=C tr -cd '\000' < "marked-$ink.ppm" | wc -c)" -eq $((4 * 266 * 266 * 3))
  expect_text out "plate $ink: $((4 * 266 * 266)) of 2560000 pixels"
done
expect_exit 2 "$PROGRAM" inked --plates marked --marks 267
expect_text err '--marks 267 needs a --size of at least 1602'

# A plate can't replace the layout through a link, even one that leaves the plate's folder.
ln -s ../inked press/soft-indigo.ppm
ln inked press/hard-indigo.ppm
for prefix in soft hard; do
  expect_exit 2 "$PROGRAM" inked --plates "press/$prefix"
  expect_text err "the layout and the indigo plate can't be the same file"
  expect_text inked 'ink indigo'
done
expect_exit 3 "$PROGRAM" inked --size 8 --plates missing/out
test ! -e missing

echo 'circle intruder -9 -9 9 pinned' >> gasket
expect_exit 1 "$PROGRAM" gasket --print refused.ppm
expect_text out 'overlap: left and intruder'
test ! -e refused.ppm

# A rough honeycomb of 1,024 circles meets all of its 2,945 contacts.
awk 'BEGIN {
  for (row = 0; row < 32; row++) for (column = 0; column < 32; column++) {
    n = 32 * row + column
    print "circle", n, 2 * column + row % 2 + sin(n) / 4, 1.7 * row + sin(3 * n) / 4, 1 + sin(7 * n) / 4
    if (column > 0) print "touch", n, n - 1
    if (row > 0) print "touch", n, n - 32
    if (row % 2 == 1 && column < 31) print "touch", n, n - 31
    if (row % 2 == 0 && row > 0 && column > 0) print "touch", n, n - 33
  }
}' > honeycomb
test "$(grep -c '^touch' honeycomb)" -eq 2945
expect_exit 0 "$PROGRAM" honeycomb --size 200
test "$(grep -c '^circle' out)" -eq 1024
test "$(wc -l < out)" -eq 1024

# Plain necklaces around a pinned heart meet every contact within 10 seconds.
for necklace in '60 5.23 50' '200 1.57 50' '300 0.52 80' '1000 0.31 50'; do
  set -- $necklace
  awk -v count="$1" -v radius="$2" -v heart="$3" 'BEGIN {
    for (n = 0; n < count; n++) {
      angle = 2 * atan2(0, -1) * n / count
      printf "circle c%d %.2f %.2f %s\n", n, 100 * cos(angle), 100 * sin(angle), radius
      beads = beads " c" n
    }
    print "ring" beads "\ncircle heart 0 0", heart, "pinned\ntouch heart" beads
  }' > necklace
  expect_exit 0 timeout 10 "$PROGRAM" necklace --size 1
  if grep unmet out; then exit 1; fi
done

# A report that can't be written isn't passed over.
expect_exit 3 sh -c '"$PROGRAM" original --print unreported.ppm >&-'
test ! -e unreported.ppm

expect_exit 2 "$PROGRAM" missing
expect_text err 'no such file or folder'

expect_exit 0 "$PROGRAM" --help
expect_text out usage
