#!/bin/sh
# Tests the output and exit codes of the built program, $PROGRAM. It runs in an empty folder.
set -eu

# Runs a command, saves what it prints in the files out and err, and checks its exit code.
expect_exit() {
  expected_code=$1
  shift
  code=0
  "$@" > out 2> err || code=$?
  if [ "$code" != "$expected_code" ]; then
    echo "$*: expected exit code $expected_code, but got $code: $(cat err)"
    exit 1
  fi
}

expect_text() {
  grep -qF -- "$2" "$1" || { echo "expected '$2' in $1, but got: $(cat "$1")"; exit 1; }
}

printf 'a\nb\n' > in
printf 'a (1): 1.1.1\nb (1): 1.1.2\n' > expected
expect_exit 0 "$PROGRAM" in
diff expected out

expect_exit 3 "$PROGRAM" missing
expect_text err 'no such file or folder'

expect_exit 0 "$PROGRAM" --help
expect_text out usage

# A volume can be a pipe, since it's read only once.
mkfifo pipe
cat in > pipe &
expect_exit 0 "$PROGRAM" pipe
diff expected out

# Two volumes may be the same pipe. The first gets all of it, however many cores there are.
seq 200000 > numbers
"$PROGRAM" numbers > whole
cat numbers | expect_exit 0 env STET_CORES=4 "$PROGRAM" /dev/stdin /dev/stdin
cmp whole out

# A pipe's line ends and zero bytes are judged as a file's are.
for option in "" -s -x -p; do
  printf '# one\rtwo\r' | expect_exit 1 "$PROGRAM" in $option /dev/stdin
  expect_text err '/dev/stdin: '
  expect_text err 'carriage returns'
  diff /dev/null out

  printf '\n# \000\n' | expect_exit 1 "$PROGRAM" in $option /dev/stdin
  expect_text err 'line 2: '
  expect_text err 'zero byte'
  diff /dev/null out
done

if [ -w /dev/full ] && "$PROGRAM" in > /dev/full 2> err; then
  echo "lost output went unnoticed"
  exit 1
fi

# --out may be a link, which stays one, or a pipe. A file that's replaced keeps its mode.
echo old > target
chmod 640 target
ln -s target link
for name in target link; do
  expect_exit 0 "$PROGRAM" in -o $name
  diff expected target
  [ -L link ] && [ "$(ls -l target | cut -c1-10)" = "-rw-r-----" ] || { ls -l; exit 1; }
  echo old > target
done

cat pipe > piped &
expect_exit 0 "$PROGRAM" in -o pipe
wait $!
diff expected piped

# An input isn't overwritten under another name.
cp in original
ln -s in soft
ln in hard
for name in soft hard; do
  expect_exit 2 "$PROGRAM" in -o $name
  expect_exit 2 "$PROGRAM" $name -o in
  diff original in
done

# A second run's glob names the first run's concordance, which the shell has just emptied.
cp in vol1.txt
"$PROGRAM" *.txt > concordance.txt
diff expected concordance.txt
expect_exit 2 sh -c '"$PROGRAM" *.txt > concordance.txt'
expect_text err 'standard output is one of the inputs'
diff /dev/null concordance.txt

expect_exit 2 sh -c '"$PROGRAM" in >> in'
diff original in

expect_exit 3 "$PROGRAM" in -o free/
expect_exit 3 "$PROGRAM" in -o missing/saved

# A run that's stopped leaves the old output, and no temporary or scratch files.
mkdir work
echo old > work/saved
"$PROGRAM" pipe -o work/saved --scratch work 2> err &
exec 3> pipe
echo "the first line" >&3
sleep 1
kill -TERM $!
code=0
wait $! || code=$?
exec 3>&-
[ "$code $(ls -A work) $(cat work/saved)" = "143 saved old" ] || { echo "$code"; ls -A work; exit 1; }
