#!/bin/sh
# Runs each command on a national season: 50,000 lots of 600 beans, at 500 depots.
set -eu
examples=$(dirname "$0")/../examples

# Every tenth lot at each depot is 10% mouldy. The rest are 1% slaty and 1% flat.
awk 'BEGIN {
  print "date,depot,lot,beans,defects"
  for (bean = 1; bean <= 10; bean++) mouldy = mouldy "#" bean " mouldy + flat;"
  for (lot = 0; lot < 100; lot++)
    for (sample = 0; sample < 6; sample++)
      for (depot = 0; depot < 500; depot++)
        print "2026-10-05,D" depot "," lot ",100," (lot % 10 == 0 ? mouldy : "#5 slaty;#9 flat")
}' > season.csv

"$PROGRAM" grade season.csv "$examples/staged.cut" > out
test "$(grep -c ': grade I, passed$' out)" = 45000
test "$(tail -n 1 out | tr -s ' ')" = 'total 45,000 5,000 0 0 5,000,000'

"$PROGRAM" compare season.csv "$examples/full.cut" "$examples/staged.cut" > out
grep -q '5,000,000  10,000,000 fewer$' out
grep -q 'Every lot has the same result' out

# With a first draw of 1,000 beans, every lot is open, and the second at each depot would switch it.
sed 's/draw 100 and decide if clear by 2%/draw 1000 and decide if clear by 2%/' \
  "$examples/staged.cut" > long.cut
"$PROGRAM" status season.csv long.cut 2026-10-19 > out
test "$(head -n 1 out)" = '50,000 lots are open on 2026-10-19.'
test "$(grep -c ' light    600   400      600  2026-10-19  no full draw$' out)" = 50000
test "$(grep -c ' 100  light  start       1,000  2 failed or 2 undecided$' out)" = 500
test "$(grep -c ' switches to strict on 2026-10-19, when 1 closes.$' out)" = 500

# One depot fails every hundredth of 100,000 lots. The others have one bean in time, and 99 late.
# A lot begins in each month, so that it closes before the next.
awk 'BEGIN {
  print "date,depot,lot,beans,defects"
  for (bean = 1; bean <= 10; bean++) mouldy = mouldy "#" bean " mouldy;"
  for (lot = 1; lot <= 100000; lot++) {
    month = sprintf("%04d-%02d", 1000 + int(lot / 12), 1 + lot % 12)
    if (lot % 100 == 0) print month "-01,Ho," lot ",100," mouldy
    else print month "-01,Ho," lot ",1,\n" month "-16,Ho," lot ",99,"
  }
}' > season.csv
sed '/^revised/,$d; s/2 of the last 5 lots did not pass/1000 of the last 1000 lots failed/' \
  "$examples/staged.cut" > failures.cut

"$PROGRAM" grade season.csv failures.cut > out
test "$(grep -c '^  99 beans came after ....-..-15, too late to count.$' out)" = 99000
test "$(tail -n 2 out | head -n 1 | tr -s ' ')" = 'Ho 0 1,000 99,000 0 199,000 strict'

# The last failure is still to come, and the lot before it is due.
"$PROGRAM" status season.csv failures.cut 9333-04-15 > out
test "$(head -n 1 out)" = '1 lot is open on 9333-04-15.'
test "$(tail -n 1 out | tr -s ' ')" = 'Ho 0 999 98,999 1 light start 100 1 failed'

# Smoke is added on the second day of 50,000 lots. They began 2% mouldy, and go on with five beans
# that are mouldy and smoky, and five that are only smoky.
awk 'BEGIN {
  print "date,depot,lot,beans,defects"
  for (bean = 1; bean <= 5; bean++) smoky = smoky "#" bean " smoky + mouldy;#1" bean " smoky;"
  for (lot = 0; lot < 50000; lot++) {
    print "2026-10-05,D" lot % 500 "," lot ",100,#1 mouldy;#2 mouldy"
    print "2026-10-06,D" lot % 500 "," lot ",200," smoky
  }
}' > season.csv
sed '/^revised/,$d' "$examples/staged.cut" > smoke.cut
cat >> smoke.cut << 'END'
revised 2026-10-06 defects smoky > mouldy > slaty > insect > germinated > flat
grade I passes if smoky <= 10% and mouldy <= 3% and slaty <= 3% and other <= 3%
grade II passes if smoky <= 10% and mouldy <= 4% and slaty <= 8% and other <= 6%
grade substandard fails otherwise
END
sed 's/revised 2026-10-06/revised 2026-10-05/' smoke.cut > sooner.cut

"$PROGRAM" grade season.csv smoke.cut > out
test "$(tr -s ' ' < out | grep -c '^ 300 7 0 0 0 0 5 0 settled$')" = 50000

"$PROGRAM" compare season.csv smoke.cut sooner.cut > out
grep -q '10,000,000  5,000,000 fewer$' out

"$PROGRAM" status season.csv smoke.cut 2026-10-05 > out
test "$(head -n 1 out)" = '50,000 lots are open on 2026-10-05.'
