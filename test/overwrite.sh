#!/bin/sh
# However the flows come in, and whatever name --out gives a list of them, it's never replaced. Any
# other output still is. This needs real pipes and links, so it runs the built program.
set -eu

printf 'name,start,target,heat_per_degree\nExhaust,200,50,2\nAir,100,190,3\n' > original
cp original flows.csv
ln -s flows.csv symbolic
ln flows.csv hard
mkfifo named_pipe
"$PROGRAM" flows.csv --report > expected

by_name() { "$PROGRAM" flows.csv "$@"; }
by_link() { "$PROGRAM" symbolic "$@"; }
by_redirection() { "$PROGRAM" "$@" < flows.csv; }
by_two_way_redirection() { "$PROGRAM" "$@" 0<> flows.csv; }
by_pipe() { cat flows.csv | "$PROGRAM" "$@"; }
by_pipe_with_a_name() { cat flows.csv | "$PROGRAM" /dev/stdin "$@"; }
by_filter() { sed s/Exhaust/Flue/ flows.csv | "$PROGRAM" "$@"; }

status=0
complain() { echo "$route: $1"; status=1; }

for route in by_name by_link by_redirection by_two_way_redirection by_pipe by_pipe_with_a_name \
    by_filter; do
  for out in flows.csv "$PWD/flows.csv" symbolic hard; do
    code=0
    $route --report -o "$out" 2> err || code=$?
    if [ "$code" != 2 ] || ! cmp -s original "$out"; then
      complain "-o ${out##*/} exited with $code, and left: $(head -n 1 "$out")"
      cp original flows.csv
      ln -f flows.csv hard
    fi
  done

  # This file is as long as the flows, and differs in one letter of a column's name.
  sed 's/start/stars/' original > other
  rm -f new
  for out in other new; do
    $route --report -o $out && cmp -s expected $out || complain "-o $out wasn't saved"
  done

  $route --report -o /dev/stdout | cmp -s expected - || complain "-o /dev/stdout wasn't printed"

  echo earlier > log
  $route --report -o /dev/stdout >> log && tail -n +2 log | cmp -s expected - \
    || complain "-o /dev/stdout wasn't added to a log"

  timeout 60 cat named_pipe > piped &
  $route --report -o named_pipe && wait $! && cmp -s expected piped \
    || complain "-o named_pipe wasn't written"
done

exit $status
