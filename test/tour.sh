#!/bin/sh
# Runs the built program on four-week stays, for an orchestra of about 90 and one ten times the size.
set -eu

# Takes what the orchestra owes, what the players owe, what's disputed and the bill's total, and then
# any options. It leaves the program's output in the file `report`.
expect_totals() {
  printf '%s\n' "The orchestra owes $1.00" "Players owe $2.00" "To dispute $3.00" \
    "The bill's total $4.00" > expected
  shift 4
  "$PROGRAM" list.csv bill.csv terms.json "$@" > report
  head -4 report | tr -d , | tr -s ' ' | diff expected -
}

# Everyone shares a twin, roommates change every night, and the bill names one occupant of each room.
reconcile_tour() {
  players=$1
  echo '{"rates": {"twin": 140}, "free_rooms": {"one_per": 20}}' > terms.json
  awk -v players="$players" 'BEGIN {
    print "room,type,name,arrive,depart"
    for (p = 0; p < players; p++) printf "%d,twin,First%d Last%d,2027-03-01,2027-03-29\n", p / 2, p, p
  }' > list.csv

  # Each night, one room is overcharged by 5.00, and one player spends 3.00 at the bar.
  awk -v players="$players" 'BEGIN {
    print "date,room,type,guest,charge,amount"
    for (day = 1; day <= 28; day++) {
      for (room = 0; room < players / 2; room++) {
        p = (room * 7 + day * 11) % players
        printf "2027-03-%02d,%d,twin,LAST%d/FIRST%d,room,%d\n", day, 1000 + room, p, p, room ? 140 : 145
      }
      printf "2027-03-%02d,,,Last3,extra,3\n", day
    }
  }' > bill.csv

  room_nights=$((players * 14))
  free=$((room_nights / 21 * 140))
  expect_totals $((room_nights * 140 - free)) 84 $((free + 28 * 5)) $((room_nights * 140 + 28 * 8))
}

reconcile_tour 90
reconcile_tour 900

# Every night, a third of the players split their twins, a third share one in place of two singles,
# and the rest turn pairs of triples into three twins. Each six players cost 420, 420 and 360.
reconcile_moves() {
  players=$1
  echo '{"rates": {"single": 100, "twin": 140, "triple": 180}}' > terms.json
  awk -v players="$players" 'BEGIN {
    split("twin single triple", types); split("2 1 3", beds)
    print "room,type,name,arrive,depart"
    for (p = 0; p < players; p++) {
      kind = int(p / 6) % 3 + 1
      printf "%d,%s,Last%d,2027-03-01,2027-03-29\n", p - p % beds[kind], types[kind], p
    }
  }' > list.csv

  awk -v players="$players" 'BEGIN {
    print "date,room,type,guest,charge,amount"
    for (day = 1; day <= 28; day++) {
      for (p = 0; p < players; p++) {
        kind = int(p / 6) % 3 + 1
        if (kind == 1) printf "2027-03-%02d,%d,single,Last%d,room,70\n", day, 1000 + p, p
        else printf "2027-03-%02d,%d,twin,Last%d,room,%d\n", day, 1000 + p - p % 2, p, kind == 2 ? 70 : 60
      }
    }
  }' > bill.csv

  total=$((players / 18 * 1200 * 28))
  expect_totals $total 0 0 $total
}

reconcile_moves 90
reconcile_moves 900

# Of every five players, two split their twin, one never comes and is charged for, and one leaves a
# twin after the first night, which stays in that name. They cost 140, 50 and 140.
reconcile_splits() {
  players=$1
  echo '{"rates": {"single": 100, "twin": 140}, "unused": {"fee_percent": 50}}' > terms.json
  awk -v players="$players" 'BEGIN {
    split("0 0 2 3 3", rooms)
    print "room,type,name,arrive,depart"
    for (p = 0; p < players; p++) {
      printf "%d,%s,Last%d,2027-03-01,2027-03-%02d\n",
        p - p % 5 + rooms[p % 5 + 1], p % 5 == 2 ? "single" : "twin", p, p % 5 == 3 ? 2 : 29
    }
  }' > list.csv

  awk -v players="$players" 'BEGIN {
    print "date,room,type,guest,charge,amount"
    for (day = 1; day <= 28; day++) {
      for (p = 0; p < players; p++) {
        if (p % 5 < 2) printf "2027-03-%02d,%d,single,Last%d,room,70\n", day, 1000 + p, p
        if (p % 5 == 2) printf "2027-03-%02d,,single,Last%d,unused,50\n", day, p
        if (p % 5 == 3) printf "2027-03-%02d,%d,twin,Last%d,room,140\n", day, 1000 + p, p
      }
    }
  }' > bill.csv

  total=$((players / 5 * 330 * 28))
  expect_totals $total 0 0 $total
}

reconcile_splits 90
reconcile_splits 900

# Of every six players, two trade their twin for the singles of two others, and two give up their
# singles to share a suite. The orchestra pays 540 for them, and the last two owe 25 each.
reconcile_trades() {
  players=$1
  echo '{"rates": {"single": 100, "twin": 140, "suite": 250}}' > terms.json
  awk -v players="$players" 'BEGIN {
    print "room,type,name,arrive,depart"
    for (p = 0; p < players; p++) {
      printf "%d,%s,Last%d,2027-03-01,2027-03-29\n", p - (p % 6 == 1), p % 6 < 2 ? "twin" : "single", p
    }
  }' > list.csv

  awk -v players="$players" 'BEGIN {
    print "date,room,type,guest,charge,amount"
    for (day = 1; day <= 28; day++) {
      for (p = players - 1; p >= 0; p--) {
        if (p % 6 < 2) printf "2027-03-%02d,%d,single,Last%d,room,100\n", day, 1000 + p, p
        if (p % 6 == 2) printf "2027-03-%02d,%d,twin,Last%d & Last%d,room,140\n", day, 1000 + p, p, p + 1
        if (p % 6 == 4) printf "2027-03-%02d,%d,suite,Last%d & Last%d,room,250\n", day, 1000 + p, p, p + 1
      }
    }
  }' > bill.csv

  sixes=$((players / 6 * 28))
  expect_totals $((sixes * 540)) $((sixes * 50)) 0 $((sixes * 590))
}

reconcile_trades 90
reconcile_trades 900

# Of every seven players, two take singles in place of their twin on odd days, and two give up their
# doubles to share a triple on even days. One is billed twice, and one leaves a twin after the first
# night. That stays in her name, even after her roommate's stay, and has an extra of 3.00 a night.
reconcile_second_rooms() {
  players=$1
  echo '{"rates": {"single": 100, "double": 120, "twin": 140, "triple": 180}}' > terms.json
  awk -v players="$players" 'BEGIN {
    split("0 0 2 3 4 5 5", rooms); split("twin twin double double double twin twin", types)
    split("29 29 29 29 29 2 28", departures)
    print "room,type,name,arrive,depart"
    for (p = 0; p < players; p++) {
      k = p % 7 + 1
      printf "%d,%s,Last%d,2027-03-01,2027-03-%02d\n", p - p % 7 + rooms[k], types[k], p, departures[k]
    }
  }' > list.csv

  awk -v players="$players" 'BEGIN {
    print "date,room,type,guest,charge,amount"
    for (day = 1; day <= 28; day++) {
      for (p = 0; p < players; p++) {
        start = sprintf("2027-03-%02d,%d", day, 1000 + p)
        if (day % 2 && p % 7 < 2) printf "%s,single,Last%d,room,100\n", start, p
        if (day % 2 && (p % 7 == 2 || p % 7 == 3)) printf "%s,double,Last%d,room,120\n", start, p
        if (day % 2 == 0 && p % 7 == 0) printf "%s,twin,Last%d,room,140\n", start, p
        if (day % 2 == 0 && p % 7 == 2) printf "%s,triple,Last%d & Last%d,room,180\n", start, p, p + 1
        if (p % 7 == 4) printf "%s,double,Last%d,room,120\n%sb,double,Last%d,room,110\n", start, p, start, p
        if (p % 7 == 5) printf "%s,twin,Last%d,room,140\n%s,,Last%d,extra,3\n", start, p, start, p
      }
    }
  }' > bill.csv

  sevens=$((players / 7))
  expect_totals $((sevens * (28 * 460 + 27 * 140))) $((sevens * (28 * 33 + 140))) \
    $((sevens * 28 * 120)) $((sevens * 28 * 753))
  [ "$(grep -c '^Last[0-9]* *6\.00$' report)" = "$sevens" ]
}

reconcile_second_rooms 91
reconcile_second_rooms 903

# Every player is misspelled, and has a suite that's overcharged by 10.00 in place of a single. Each
# gets a row for the name, one to accept all the overcharges, and one for each night's upgrade, which
# is disputed on odd days and is the first player's on even ones.
reconcile_decisions() {
  players=$1
  echo '{"rates": {"single": 100, "suite": 250}}' > terms.json
  awk -v players="$players" 'BEGIN {
    print "room,type,name,arrive,depart" > "list.csv"
    print "date,room,type,guest,charge,amount" > "bill.csv"
    print "decision,from,to,room,charge,guest,player,note"
    for (p = 0; p < players; p++) {
      printf "%d,single,Last%d,2027-03-01,2027-03-29\n", p, p > "list.csv"
      printf "name,,,,,Lost%d,Last%d,\naccept,,,%d,room,,,agreed\n", p, p, 1000 + p
      for (day = 1; day <= 28; day++) {
        date = sprintf("2027-03-%02d", day)
        printf "%s,%d,suite,LOST%d,room,260\n", date, 1000 + p, p > "bill.csv"
        printf "%s,%s,%s,,room,Lost%d,%s,why\n",
          (day % 2 ? "dispute" : "pay"), date, date, p, (day % 2 ? "" : "Last0")
      }
    }
  }' > decisions.csv

  nights=$((players * 28))
  expect_totals $((nights * 110)) $((nights * 75)) $((nights * 75)) $((nights * 260)) \
    --decisions decisions.csv
  [ "$(sed -n '/^Decisions$/,$p' report | grep -c '^2027')" = $((nights * 2)) ]
}

reconcile_decisions 90
reconcile_decisions 900

# Every room is overcharged, by 0.40, 5.00 or 5.01 in turn, and also has a false fee of 1.00.
reconcile_write_offs() {
  players=$1
  echo '{"rates": {"single": 100}, "unused": {"fee_percent": 50}}' > terms.json
  awk -v players="$players" 'BEGIN {
    split("100.40 105.00 105.01", prices)
    print "room,type,name,arrive,depart" > "list.csv"
    print "date,room,type,guest,charge,amount"
    for (p = 0; p < players; p++) {
      printf "%d,single,Last%d,2027-03-01,2027-03-29\n", p, p > "list.csv"
      for (day = 1; day <= 28; day++) {
        start = sprintf("2027-03-%02d,%d,single,Last%d", day, 1000 + p, p)
        printf "%s,room,%s\n%s,unused,1\n", start, prices[p % 3 + 1], start
      }
    }
  }' > bill.csv

  # Each 300 room nights cost 30,000 at the agreed rate, with 540 written off and 801 disputed.
  lots=$((players * 28 / 300))
  expect_totals $((lots * 30540)) 0 $((lots * 801)) $((lots * 31341)) --write-off 5
  [ "$(grep '^Written off' report | tr -d ,)" = "Written off ($((lots * 540)).00 in all)" ]
  [ "$(sed -n '/^Written off/,$p' report | grep -c '^2027')" = $((lots * 200)) ]
}

reconcile_write_offs 900

# Of every eight players, one upgrades to a triple, one is billed twice, and two never come. One stays
# on privately while her roommate takes a single, one has no name or type after the first night, and
# one more never comes. The list has a row for each night, and all fees are under 999, with a false
# one. A stranger has an extra of 3.00 each night, and a credit for one of them.
reconcile_doubtful_rooms() {
  players=$1
  echo '{"rates": {"single": 100, "double": 120, "twin": 140, "triple": 180},
    "unused": {"fee_percent": 50}}' > terms.json
  awk -v players="$players" 'BEGIN {
    split("0 1 2 2 4 4 6 7", rooms)
    split("double double triple triple twin twin single single", types)
    print "room,type,name,arrive,depart"
    for (day = 1; day <= 28; day++) {
      for (p = 0; p < players; p++) {
        k = p % 8 + 1
        if (k == 5 && day > 1) continue
        printf "%d,%s,Last%d,2027-03-%02d,2027-03-%02d\n", p - p % 8 + rooms[k], types[k], p, day, day + 1
      }
    }
  }' > list.csv

  awk -v players="$players" 'BEGIN {
    print "date,room,type,guest,charge,amount"
    for (day = 1; day <= 28; day++) {
      date = sprintf("2027-03-%02d", day)
      for (p = 0; p < players; p++) {
        start = sprintf("%s,%d", date, 1000 + p)
        if (p % 8 == 0) printf "%s,triple,Last%d,room,180\n%s,999,double,Last%d,unused,60\n", start, p, date, p
        if (p % 8 == 1) printf "%s,double,Last%d,room,120\n%sb,double,Last%d,room,120\n", start, p, start, p
        if (p % 8 == 2 || p % 8 == 3) printf "%s,999,triple,Last%d,unused,45\n", date, p
        if (p % 8 == 4) printf "%s,twin,Last%d,room,140\n", start, p
        if (p % 8 == 5 && day > 1) printf "%s,single,Last%d,room,100\n", start, p
        if (p % 8 == 6) printf "%s,%s,room,99\n", start, day == 1 ? "single,Last" p : ","
        if (p % 8 == 7) printf "%s,999,single,Last%d,unused,50\n", date, p
      }
      printf "%s,900,,Stranger,extra,3\n", date
    }
    print "2027-03-29,900,,Stranger,extra,-3"
  }' > bill.csv

  eights=$((players / 8))
  orchestra=$((eights * (28 * 479 + 140 + 27 * 100)))
  owed=$((eights * (28 * 60 + 27 * 140)))
  disputed=$((eights * 28 * 180 + 81))
  expect_totals $orchestra $owed $disputed $((orchestra + owed + disputed)) --write-off 60
}

reconcile_doubtful_rooms 96
reconcile_doubtful_rooms 904
