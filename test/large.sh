#!/bin/sh
# Runs the built program, $PROGRAM, on plans far larger than a real shop's.
set -eu

# Two tied chains of 1,000 one-hour jobs, each listed last job first, take 25 weeks.
awk 'BEGIN {
  print "start: 2027-03-01\nload-in: 2027-08-20 17:00"
  for (chain = 1; chain <= 2; chain++) for (job = 1000; job >= 1; job--) {
    print "job: " chain "." job "\ntakes: 1h 1h 1h"
    if (job > 1) print "after: " chain "." (job - 1)
  }
}' > long
"$PROGRAM" long --runs 500 --shorten 1.500=1h > out
grep -q '95% of builds by  Fri 2027-08-20 17:00  Fri 2027-08-20 17:00' out
test "$(grep -c '^  1\.[0-9]* *100% .* 0% ' out)" = 1000
test "$(grep -c '^  2\.[0-9]* *100% .* 100% ' out)" = 1000

# A mistyped year closes the shop for centuries, which mustn't be crossed a day at a time.
cat > closed <<'END'
start: 2027-03-01
load-in: 2027-03-19
days off: 2027-03-02 to 9027-03-04
job: Weld staircase
  takes: 481min 481min 481min
END
timeout 60 "$PROGRAM" closed > out
grep -q '95% of builds by .* 9027-03-05 09:01' out

# One painter has 2,000 one-hour jobs, all ready at once, and does them as listed in 50 weeks.
awk 'BEGIN {
  print "start: 2027-03-01\nload-in: 2028-02-11 17:00\nperson: Sam"
  for (job = 1; job <= 2000; job++) print "job: " job "\nwho: Sam\ntakes: 1h 1h 1h"
}' > busy
"$PROGRAM" busy --runs 500 --shorten 1000=100% > out
grep -q '95% of builds by  Fri 2028-02-11 17:00  Fri 2028-02-11 16:00' out
test "$(grep -c '^  [0-9]* *100% .* 100% ' out)" = 1999
test "$(tail -n 1 out)" = "  Sam  $(seq -s ', ' 2000)"

# Someone is away for centuries, which mustn't be crossed or stored again for each of their jobs.
awk 'BEGIN {
  print "start: 2027-03-01\nload-in: 2027-03-19\nperson: Dana\naway: 2027-03-02 to 9027-03-04"
  for (job = 1; job <= 481; job++) print "job: " job "\nwho: Dana\ntakes: 1min 1min 1min"
}' > away
timeout 60 "$PROGRAM" away --runs 500 > out
grep -q '^  Dana  *100% ' out
grep -q '95% of builds by .* 9027-03-05 09:01' out

# For centuries every date is both a day off and a call, and the welder is away for most of them.
# The running order is settled without the calls, so it needs the last years to be open.
cat > called <<'END'
start: 2027-03-06
load-in: 2027-03-19
days off: 0001-01-01 to 9989-12-31
work calls: 0001-01-01 to 9999-12-31
person: Dana
  works: Mon
  away: 2027-03-07 to 9027-03-04
job: Weld staircase
  who: Dana
  takes: 481min 481min 481min
END
timeout 60 "$PROGRAM" called > out
grep -q '95% of builds by .* 9027-03-05 09:01' out

# Sam is away on 5,000 Saturdays, which cost 500 jobs nothing, and then for good.
python3 - > saturdays <<'END'
from datetime import date, timedelta
print("start: 2027-03-01\nload-in: 2027-03-19\nperson: Sam")
for week in range(5000): print("away:", date(2027, 3, 6) + timedelta(weeks=week))
print("away: 2200-01-01 to 9999-12-31")
for job in range(500): print(f"job: {job}\nwho: Sam\ntakes: 50d 50d 50d")
END
timeout 60 "$PROGRAM" saturdays --runs 500 > out
test "$(grep -c 'who was away' out)" = 0
printf 'job: Carve\nwho: Sam\ntakes: 30000d 30000d 30000d\n' >> saturdays
if "$PROGRAM" saturdays 2> err; then exit 1; fi
grep -q '"Carve", which needs Sam, can run past the year 9999' err
