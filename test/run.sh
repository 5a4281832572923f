#!/bin/sh
# Tests the output and exit codes of the built program, $PROGRAM. It runs in an empty folder.
set -eu

# Runs a command, saves what it prints in the files out and err, and checks its exit code.
expect_exit() {
  expected_code=$1
  shift
  code=0
  "$@" > out 2> err || code=$?
  if [ "$code" != "$expected_code" ]; then
    echo "$*: expected exit code $expected_code, but got $code: $(cat err)"
    exit 1
  fi
}

expect_text() {
  grep -qF -- "$2" "$1" || { echo "expected '$2' in $1, but got: $(cat "$1")"; exit 1; }
}

# One pixel, whose code changes the red of black to level 15.
{ printf 'HAC6\0\1\0\1\0'; head -c 32 /dev/zero; printf '\174\0\0'; } > red.hac
printf 'P6\n1 1\n255\n\377\0\0' > red.ppm
expect_exit 0 "$PROGRAM" decode red.hac --preview decoded.ppm
cmp red.ppm decoded.ppm

expect_exit 2 "$PROGRAM" decode missing --preview decoded.ppm
expect_text err 'no such file or folder'

# The claims take the system's word on whether two names are one file, so try it on real links.
ln -s red.ppm soft
ln red.ppm hard
ln -s . here
for name in soft hard here/red.ppm; do
  expect_exit 2 "$PROGRAM" encode red.ppm --out "$name" --preview preview.ppm
  expect_text err "$name would overwrite red.ppm"
  expect_exit 2 "$PROGRAM" encode decoded.ppm --lettering "$name" --out out.hac --preview red.ppm
  expect_text err "red.ppm would overwrite $name"
done
cmp red.ppm decoded.ppm

# This link leads nowhere until the preview is made.
ln -s new.ppm dangling
expect_exit 2 "$PROGRAM" encode red.ppm --out dangling --preview new.ppm
expect_text err 'new.ppm would overwrite dangling'

# A mistyped --out changes nothing. Only the built program has real links, and is held to its limits.
mkdir roms
ln -s roms shelf
ln -s rom/out.hac stray
ln -s rom/ stray_folder
cp red.ppm earlier.ppm
names=$(ls -AR)
for name in rom/out.hac roms rom/ roms/ red.ppm/ red.ppm/out.hac rom/../out.hac shelf stray \
    stray/out.hac stray_folder shelf/.. here /dev/stdout/; do
  for preview in earlier.ppm unmade.ppm; do
    expect_exit 3 "$PROGRAM" encode red.ppm --out "$name" --preview "$preview"
    expect_text err "hac: $name: "
    cmp red.ppm earlier.ppm
    [ "$(ls -AR)" = "$names" ] || { echo "--out $name made or removed a file"; exit 1; }
  done
done

# A link can still lead to a file that's yet to be made.
ln -s roms/linked.hac pending
expect_exit 0 "$PROGRAM" encode red.ppm --out pending --preview earlier.ppm
expect_exit 0 "$PROGRAM" encode red.ppm --out shelf/new.hac --preview earlier.ppm
cmp roms/linked.hac roms/new.hac

# An output that's sent to a standard stream has just what its file would have.
expect_exit 0 "$PROGRAM" encode red.ppm --out plain.hac --preview plain.ppm
expect_text out 'every pixel is exact'
for name in /dev/stdout /dev/fd/1; do
  expect_exit 0 "$PROGRAM" encode red.ppm --out "$name" --preview /dev/stderr
  cmp plain.hac out
  cmp plain.ppm err
  "$PROGRAM" encode red.ppm --out piped.hac --preview "$name" | cmp plain.ppm -
  "$PROGRAM" decode plain.hac --preview "$name" | cmp plain.ppm -
done

expect_exit 0 "$PROGRAM" --help
expect_text out usage
