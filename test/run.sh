#!/bin/sh
# Runs the built program, $PROGRAM, on real files and streams. It starts in an empty folder.
set -eu

# Runs a command, saves what it prints in the files out and err, and checks its exit code.
exits_with() {
  wanted=$1
  shift
  code=0
  "$@" > out 2> err || code=$?
  [ "$code" = "$wanted" ] || { echo "$*: exited with $code, not $wanted: $(cat err)"; exit 1; }
}

echo '@theorem{t} @proof By @cite{l}. @qed' > main.md
printf '@assume{a}\r\n@lemma{l}\r\n@proof Clear. @qed\r\n' > lemmas.md
cat > expected <<'END'
theorem t (main.md:1): conditional
  assumes a
    main.md:1: t cites l
    lemmas.md:1: l is in a section that assumes a

1 theorem: 0 complete, 1 conditional, 0 incomplete
END
exits_with 0 "$PROGRAM" main.md lemmas.md
diff expected out

exits_with 0 "$PROGRAM" < main.md
grep -qx 'theorem t (stdin:1): incomplete' out

exits_with 2 "$PROGRAM" main.md missing.md
grep -q 'no such file' err
[ ! -s out ]

if [ -w /dev/full ]; then
  exits_with 3 sh -c '"$PROGRAM" main.md > /dev/full'
fi
