#!/bin/sh
# Tests the output and exit codes of the built program, $PROGRAM. It runs in an empty folder.
set -eu

# Runs a command, saves what it prints in the files out and err, and checks its exit code.
expect_exit() {
  expected_code=$1
  shift
  code=0
  "$@" > out 2> err || code=$?
  if [ "$code" != "$expected_code" ]; then
    echo "$*: expected exit code $expected_code, but got $code: $(cat err)"
    exit 1
  fi
}

expect_text() {
  grep -qF -- "$2" "$1" || { echo "expected '$2' in $1, but got: $(cat "$1")"; exit 1; }
}

# README.md's example.
example="$(dirname "$0")/../examples/green-fields.site"
expect_exit 0 "$PROGRAM" "$example" --out plan
expect_text out 'F7 (core to gate): gate-reader-1, gate-reader-2'
diff out plan/report.txt
expect_text plan/switches/foh.cfg 'switchport trunk allowed vlan 30,99'
expect_text plan/labels.csv 'gate,gate,Gi1/0/1,gate-reader-1,payments 20'
expect_text plan/tents/gate.txt 'F7: CARD READERS go offline'

# A plan made without --from has no folder for updates.
test ! -e plan/updates

# The earlier plan may be named through a link, and is safe however the output folder is named.
ln -s plan current
expect_exit 0 "$PROGRAM" "$example" --from current --out next
expect_text out 'No changes.'
for name in plan "$PWD/plan" current current/ current/sat next/../plan/sat; do
  expect_exit 3 "$PROGRAM" "$example" --from current --out "$name"
  expect_text err "can't be the earlier plan's folder"
done
diff -r plan/switches next/switches

# README.md's change.
sed '/office-phone/s/=3/=4/; /gate-reader/s/=2/=3/' "$example" > my.site
expect_exit 0 "$PROGRAM" my.site --from plan --out saturday
sed -n '/^Changes:/,/^$/p' out > changes
diff changes - <<'END'
Changes:
  plug office-phone-4 into core Gi1/0/7
  plug gate-reader-3 into gate Gi1/0/3
  update core
  update gate

END
expect_text saturday/updates/gate.cfg 'description gate-reader-3'

# README.md's warning, for new cables to the gate, and then for both sides of the ring.
sed 's/F7 .*/F7 from=stage to=gate/' "$example" > my.site
expect_exit 0 "$PROGRAM" my.site --out spur
printf 'cable %s from=core to=gate fiber\n' F8 F9 >> my.site
expect_exit 0 "$PROGRAM" my.site --from spur
grep -A1 'while the changes are made' out > warning
diff warning - <<'END'
WARNING: these card readers may go offline while the changes are made:
  gate-reader-1, gate-reader-2
END
sed -e '/cable F1/s|$| from-port=Gi1/0/25|' -e '/cable F4/s|$| to-port=Gi1/0/28|' "$example" > my.site
expect_exit 0 "$PROGRAM" my.site --from plan
expect_text out "  $(seq -f bar-reader-%g -s ', ' 10)"

# README.md's rename, and a device that becomes a set.
sed -e '/stage-wifi/s/$/ count=2 was=stage-wifi/' -e 's/bar-reader\(.*\)/till\1 was=bar-reader/' \
  "$example" > my.site
expect_exit 0 "$PROGRAM" my.site --from plan --out renamed
sed -n '/^Changes:/,$p' out | head -5 > changes
diff changes - <<'END'
Changes:
  plug stage-wifi-2 into stage Gi1/0/4
  relabel stage-wifi as stage-wifi-1 at stage Gi1/0/3
  relabel bar-reader-1 as till-1 at bar-1 Gi1/0/1
  relabel bar-reader-2 as till-2 at bar-1 Gi1/0/2
END
expect_text renamed/tents/bar.txt 'relabel bar-reader-10 as till-10 at bar-2 Gi1/0/3'

# A link is the technician's own, even where the last plan had a file or a folder of that name.
for name in labels.csv tents; do
  mv "plan/$name" "moved-$name"
  ln -s "../moved-$name" "plan/$name"
  expect_exit 3 "$PROGRAM" "$example" --out plan
  expect_text err "festnet didn't write its \"$name\""
  rm "plan/$name"
done

# The site file is safe even if it's named through a link, and it may be a pipe.
cp "$example" plan/report.txt
ln -s plan/report.txt linked.site
expect_exit 3 "$PROGRAM" linked.site --out plan
cmp "$example" plan/report.txt
cat "$example" | expect_exit 0 "$PROGRAM" /dev/stdin --out plan
cat "$example" | expect_exit 0 "$PROGRAM" /dev/fd/3 --out plan 3<&0 < /dev/null

echo 'festival Empty' > site
expect_exit 0 "$PROGRAM" site
expect_text out 'Empty: 0 switches'

echo 'tent' > site
expect_exit 1 "$PROGRAM" site
expect_text err 'line 1: tent needs a name'

expect_exit 2 "$PROGRAM" missing
expect_text err 'no such file or folder'

expect_exit 0 "$PROGRAM" --help
expect_text out usage
