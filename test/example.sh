#!/bin/sh
# Runs the examples in README.md through the built program.
set -eu
examples=$(dirname "$0")/../examples

"$PROGRAM" index "$examples/minerals.txt" minerals.idx
"$PROGRAM" identify minerals.idx "$examples/sand.txt" > report
sed -n '/^    13 peaks measured/,/^      *1.5430 /{s/^    //;p;}' "$examples/../README.md" | diff - report
printf '1. Quartz, SiO2\n2. Zircon, ZrSiO4\n' > expected
grep '^[0-9]*\. ' report | diff expected -
grep -q '^ *2.9540 *45  unexplained$' report

# The same sand as angles: nothing matches until a wide tolerance has found the zero.
from_angles() {
  "$PROGRAM" identify minerals.idx "$examples/sand_angles.txt" --wavelength Cu --range 10-45 "$@"
}

from_angles | grep -q '^No substance in the library matches.$'
from_angles --tolerance 2% > report
grep -q 'Its peaks suggest a zero of 0.1881 degrees.$' report
from_angles --zero 0.19 > report
grep '^[0-9]*\. ' report | diff expected -
grep -q '^ *30.4400 *2.9522 *45  unexplained$' report

# With corundum mixed in, the zero comes from that.
spiked() {
  "$PROGRAM" identify minerals.idx "$examples/spiked_sand.txt" --wavelength Cu --range 10-45 "$@"
}

spiked --tolerance 1% --known Corundum > report
cat > expected <<END
1. Corundum, Al2O3
   Named with --known.
   Explains 4 peaks.
   Its peaks suggest a zero of 0.1952 degrees.
END
grep -A 3 '^1\. ' report | diff expected -
spiked --zero 0.1952 --known 'Corundum, Al2O3' > report
printf '1. Corundum, Al2O3\n2. Quartz, SiO2\n3. Zircon, ZrSiO4\n' > expected
grep '^[0-9]*\. ' report | diff expected -

# Gold and silver are too alike to tell apart, and the report has to say so.
printf '2.355 100\n2.039 50\n1.442 30\n' > metal.txt
"$PROGRAM" identify minerals.idx metal.txt > report
grep -q '^1. Gold, Au$' report
grep -q 'Could also be: Silver, Ag$' report

# Either file may come through a pipe, and a library may be checked without keeping its index.
cat "$examples/minerals.txt" | "$PROGRAM" index /dev/stdin piped.idx > piped
cmp minerals.idx piped.idx
"$PROGRAM" index "$examples/minerals.txt" /dev/null | diff piped -
cat minerals.idx | "$PROGRAM" identify /dev/stdin metal.txt | diff report -
