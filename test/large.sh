#!/bin/sh
# Runs the built program, $PROGRAM, on lists that are far longer than any vehicle's. It checks sheets,
# omissions and series loads, exercises with many settings or faults, and long chains of relays.
set -e

# A thousand lamps each have a relay. One of them is drawn, and then all of them.
awk 'BEGIN {
  print "battery B\nfuse Main\nswitch Key\nwire B.+ Main.1\nwire Main.2 Key.1"
  for (i = 0; i < 20; i++) print "ground G" i
  for (i = 0; i < 1000; i++) {
    print "fuse F" i "\nrelay K" i "\nswitch S" i "\nload E" i " \"Lamp " i "\" lamp"
    print "wire Main.2 F" i ".1\nwire F" i ".2 K" i ".30\nwire K" i ".87 E" i ".1"
    print "wire E" i ".2 G" i % 20 "\nwire Key.2 K" i ".86\nwire K" i ".85 S" i ".1"
    print "wire S" i ".2 G" (i * 7) % 20
  }
}' > list

"$PROGRAM" list E500 > one.svg
test "$(grep -c '>coil: column ' one.svg)" = 1
grep -q 'E999' one.svg

"$PROGRAM" list lamp > all.svg
test "$(grep -c '>coil: column ' all.svg)" = 1000
test "$(grep -c '>30–87: column ' all.svg)" = 1000
grep -q '>2000<' all.svg

# Every other lamp is omitted, and its relay goes with it.
omissions=$(awk 'BEGIN { for (i = 0; i < 1000; i += 2) print "--omit E" i }')
"$PROGRAM" list lamp $omissions > half.svg
test "$(grep -c '>coil: column ' half.svg)" = 500
test "$(grep '>Omitted from this sheet: ' half.svg | grep -o Lamp | wc -l)" -eq 500

# Now each lamp has a resistor of its own, and one shunt carries the current of the whole vehicle.
awk '
  $2 == "B.+" { print "load Shunt series\nwire B.+ Shunt.1\nwire Shunt.2 " $3; next }
  $2 ~ /[.]87$/ { print "load R" NR " series\nwire " $2 " R" NR ".1\nwire R" NR ".2 " $3; next }
  { print }
' list > series

"$PROGRAM" series E500 > one.svg
test "$(grep -ow 'R[0-9][0-9]*' one.svg | sort -u | wc -l)" -eq 1000

"$PROGRAM" series Shunt > all.svg
test "$(grep -c '>coil: column ' all.svg)" = 1000
grep -q '>2000<' all.svg

# Each coil's path is one of the shunt's own, so it stays when its contact goes.
"$PROGRAM" series Shunt $omissions > half.svg
test "$(grep -c '>coil: column ' half.svg)" = 500
test "$(grep -c '>no contacts on this sheet<' half.svg)" = 500

# In 20,000 lines, every lamp and every other coil needs one main relay to be on.
awk 'BEGIN {
  print "battery B\nground G\nfuse Main\nswitch Key\nrelay Power\nwire B.+ Main.1"
  print "wire Main.2 Key.1\nwire Key.2 Power.86\nwire Power.85 G\nwire Main.2 Power.30"
  for (i = 0; i < 1820; i++) {
    print "fuse F" i "\nrelay K" i "\nswitch S" i "\nload E" i " lamp"
    print "wire Power.87 F" i ".1\nwire F" i ".2 K" i ".30\nwire K" i ".87 E" i ".1\nwire E" i ".2 G"
    print "wire Power.87 S" i ".1\nwire S" i ".2 K" i ".86\nwire K" i ".85 G"
  }
}' > relays

"$PROGRAM" relays E500 > one.svg
test "$(grep -c '>coil: column ' one.svg)" = 2
test "$(grep -ow 'E[0-9][0-9]*' one.svg | sort -u | wc -l)" -eq 1820

# The same list as an exercise, with every switch set in turn.
settings=$(awk 'BEGIN { for (i = 0; i < 1820; i++) print "--set S" i "=on" }')
"$PROGRAM" relays E500 --set Key=on $settings --fault Power > one.svg
test "$(grep -c ': off, should be on[.]<' one.svg)" = 3638

# Of a hundred blown fuses, only the one for the lamp that's switched on leaves a sign.
faults=$(awk 'BEGIN { for (i = 0; i < 100; i++) print "--fault F" i }')
"$PROGRAM" relays E500 --set Key=on --set S7=on $faults > one.svg 2> warnings
test "$(grep -c 'leaves no sign' warnings)" = 99
test "$(grep -cw F7 warnings)" = 0

# Each of 5,000 relays works the next, so they take as many rounds to settle.
awk 'BEGIN {
  print "battery B\nground G\nground H\nswitch Key\nload E\nwire B.+ Key.1\nwire B.+ E.1\nwire E.2 H"
  for (i = 0; i < 5000; i++) {
    print "relay K" i "\nwire B.+ K" i ".30\nwire K" i ".85 G"
    print "wire " (i ? "K" (i - 1) ".87" : "Key.2") " K" i ".86"
  }
}' > chain

"$PROGRAM" chain E --set Key=on --fault K4000 --readings > readings
test "$(grep -c '^also K4...: off, should be on$' readings)" = 1000
test "$(wc -l < readings)" -eq 1002

# Now each of them holds itself on too, so each has to be found able to pull in.
awk '$1 == "relay" { print $0 " coil: 86-85 on: 30-87 30-86"; next } { print }' chain > holding
"$PROGRAM" holding E --set Key=on --set Key=off --fault K4000 --readings > held
cmp readings held
