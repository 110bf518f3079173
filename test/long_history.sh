#!/bin/sh
# Fifty years of travel on twenty devices, with a new pass each day and an allowance of 30 days.
set -eu
. "$(dirname "$0")/helpers.sh"

awk 'BEGIN {
  for (year = 2000; year < 2050; year++)
    for (month = 1; month <= 12; month++)
      for (day = 1; day <= 28; day++) {
        date = sprintf("\"%d-%02d-%02d\"", year, month, day)
        print "{\"event\":\"issue_pass\",\"member\":\"ann\",\"from\":" date ",\"through\":" date "}"
        for (device = 0; device < 20; device++)
          print "{\"event\":\"watch\",\"date\":" date ",\"member\":\"ann\"," \
            "\"device\":\"d" device "\",\"network\":\"inn\"}"
      }
}' > events

"$PROGRAM" "$demo/household.json" events > out

# Each year has 30 travel days, then the date of the warning and 7 of grace, and then refusals.
[ "$(grep -c '"allow"' out)" -eq $((50 * 20 * 30)) ]
[ "$(grep -c '"verify"' out)" -eq $((50 * 20 * 8)) ]
[ "$(grep -c '"refuse"' out)" -eq $((50 * 20 * (12 * 28 - 38))) ]

# The same years with no passes. Every clock is wrong, each date has new devices, and every attempt
# comes with a verification, under a limit of 100 verified days.
set_policy verified_days_per_year=100
awk 'BEGIN {
  for (year = 2000; year < 2050; year++)
    for (month = 1; month <= 12; month++)
      for (day = 1; day <= 28; day++)
        for (device = 0; device < 5; device++) {
          today = sprintf("%d-%02d-%02d", year, month, day)
          who = "\"date\":\"2072-03-01\",\"today\":\"" today "\",\"member\":\"ann\"," \
            "\"device\":\"" today " " device "\""
          print "{\"event\":\"watch\"," who ",\"network\":\"inn\"}"
          print "{\"event\":\"record_verification\"," who "}"
        }
}' > events

"$PROGRAM" household.json events > out

[ "$(grep -c '"done"' out)" -eq $((50 * 5 * 100)) ]
[ "$(grep -c '"verified_days_left":0' out)" -eq $((50 * 5 * (12 * 28 - 100))) ]
[ "$(grep -c '"no_verified_days"' out)" -eq $((50 * 5 * (12 * 28 - 100))) ]

# The same years with five places. Each month forty new devices come home and then go away, and the
# first is released afterward. Ties last ten days, so the other four give way in the next month.
set_policy tie_days=10 devices_per_member=5
awk 'BEGIN {
  for (year = 2000; year < 2050; year++)
    for (month = 1; month <= 12; month++) {
      date = sprintf("%d-%02d-01", year, month)
      for (device = 0; device < 40; device++) {
        who = "\"date\":\"" date "\",\"member\":\"ann\",\"device\":\"" date " " device "\""
        print "{\"event\":\"watch\"," who ",\"network\":\"elm\"}"
        print "{\"event\":\"watch\"," who ",\"network\":\"inn\"}"
      }
      print "{\"event\":\"release_device\",\"device\":\"" date " 0\"}"
    }
}' > events

"$PROGRAM" household.json events > out

[ "$(grep -c '"tied_device"' out)" -eq $((50 * 12 * 5)) ]
[ "$(grep -c '"tied":false' out)" -eq $((50 * 12 * 35)) ]
[ "$(grep -c '"verify"' out)" -eq $((50 * 12 * 35)) ]
[ "$(grep -c '"done"' out)" -eq $((50 * 12)) ]

# The same years with a grace period that's 20 days on the first of each month, and is cut to 2 at
# once. Of the month's forty new devices, half are warned before the cut and half after it.
awk 'BEGIN {
  for (year = 2000; year < 2050; year++)
    for (month = 1; month <= 12; month++)
      for (day = 1; day <= 28; day++)
        for (device = 0; device < 40; device++) {
          if (day == 1 && device % 20 == 0)
            print "{\"event\":\"set_grace_days\",\"grace_days\":" (device == 0 ? 20 : 2) "}"
          print "{\"event\":\"watch\",\"date\":\"" sprintf("%d-%02d-%02d", year, month, day) "\"," \
            "\"member\":\"ann\",\"device\":\"" year " " month " " device "\",\"network\":\"inn\"}"
        }
}' > events

"$PROGRAM" household.json events > out

[ "$(grep -c '"verify"' out)" -eq $((50 * 12 * 20 * (21 + 3))) ]
[ "$(grep -c '"refuse"' out)" -eq $((50 * 12 * 20 * (7 + 25))) ]

# The same years with forty new devices a month, and warnings that are reset after its 20th date.
# Every fourth month the family moves, moves back, and tries to undo that.
awk 'BEGIN {
  for (year = 2000; year < 2050; year++)
    for (month = 1; month <= 12; month++)
      for (day = 1; day <= 28; day++) {
        date = sprintf("\"date\":\"%d-%02d-%02d\"", year, month, day)
        if (day == 21) print "{\"event\":\"reset_warnings\"}"
        if (month % 4 == 1 && day <= 3)
          print "{\"event\":\"declare_move\"," date ",\"network\":\"" (day == 2 ? "elm" : "fir") "\"}"
        for (device = 0; device < 40; device++)
          print "{\"event\":\"watch\"," date ",\"member\":\"ann\"," \
            "\"device\":\"" year " " month " " device "\",\"network\":\"inn\"}"
      }
}' > events

"$PROGRAM" "$demo/household.json" events > out

[ "$(grep -c '"verify"' out)" -eq $((50 * 12 * 40 * (8 + 8))) ]
[ "$(grep -c '"refuse"' out)" -eq $((50 * 12 * 40 * 12)) ]
[ "$(grep -c '"done"' out)" -eq $((50 * (12 + 3 * 2))) ]
[ "$(grep -c '"moved_too_recently"' out)" -eq $((50 * 3)) ]
