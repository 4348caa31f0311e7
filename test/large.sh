#!/bin/sh
# Runs both commands on a national season: 50,000 lots of 600 beans, at 500 depots.
set -eu
examples=$(dirname "$0")/../examples

# Every tenth lot at each depot is 10% mouldy. The rest are 1% slaty and 1% flat.
awk 'BEGIN {
  print "date,depot,lot,beans,defects"
  for (bean = 1; bean <= 10; bean++) mouldy = mouldy "#" bean " mouldy + flat;"
  for (lot = 0; lot < 100; lot++)
    for (sample = 0; sample < 6; sample++)
      for (depot = 0; depot < 500; depot++)
        print "2026-10-05,D" depot "," lot ",100," (lot % 10 == 0 ? mouldy : "#5 slaty;#9 flat")
}' > season.csv

"$PROGRAM" grade season.csv "$examples/staged.cut" > out
test "$(grep -c ': grade I, passed$' out)" = 45000
test "$(tail -n 1 out | tr -s ' ')" = 'total 45,000 5,000 0 0 5,000,000'

"$PROGRAM" compare season.csv "$examples/full.cut" "$examples/staged.cut" > out
grep -q '5,000,000  10,000,000 fewer$' out
grep -q 'Every lot has the same result' out
