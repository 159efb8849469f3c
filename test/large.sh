#!/bin/sh
# Runs the built program, $PROGRAM, on four logs that are far larger than a shop's: one with wrong
# scores, the same with prizes, that again with disqualifications, and one with replayed rounds.
set -eu

players=2000
rounds=15

# 1. Wrong scores. Every score of round 1 was entered the wrong way round, and nobody noticed until
# the end.
awk -v players=$players -v rounds=$rounds 'BEGIN {
  half = players / 2
  for (p = 0; p < players; p++) print "enter P" p
  for (r = 1; r <= rounds; r++) {
    print "pair " r
    for (p = 0; p < half; p++) print "match P" p " vs P" (half + (p + r) % half)
    for (p = 0; p < half; p++) {
      score = (p * r) % 7 < 3 ? "2-1" : "0-2"
      print "result " r " P" p " " score " P" (half + (p + r) % half)
    }
  }
  for (p = 0; p < half; p++) print "reverse 1 P" p " vs P" (half + (p + 1) % half)
}' > log

"$PROGRAM" log > report

# Every match after round 1 is affected, and has a reason for each of its two players.
later_matches=$((players / 2 * (rounds - 1)))
test "$(grep -c AFFECTED report)" -eq $later_matches
test "$(grep -c 'round 1 score was wrong' report)" -eq $later_matches
test "$(grep -c 'had 3 points too' report)" -eq $((later_matches * 2))

# 2. Prizes. The first log gets a prize for every place. They're awarded just before round 1 is put
# right, and then every player is paid a little, and has some of it reclaimed.
awk -v players=$players '
  /^reverse/ && !awarded++ {
    printf "prizes"
    for (p = 0; p < players; p++) printf " 1000000"
    print "\naward"
  }
  { print }
  END { for (p = 0; p < players; p++) print "pay 0.03 P" p "\nreclaim 0.02 P" p }
' log > prize_log

"$PROGRAM" prize_log > prize_report

test "$(grep -cE '^ +1  P[0-9]+ .-. P[0-9]+ +P[0-9]+ .-. P' prize_report)" -eq $((players / 2))
test "$(grep -c '1000000.00  1000000.01  1000000.00  owes 0.01$' prize_report)" -eq $players
test "$(tail -n 2 prize_report)" = "Of 2000000000.00 in prizes, 0.00 is left over.
The shop owes 0.00, and is owed 20.00."

# 3. Disqualifications. After the second log, every other player is disqualified, last first. They
# owe all that they hold, and the prizes for the lower half of the places are left over.
awk -v players=$players '
  { print }
  END { for (p = players - 1; p >= 0; p -= 2) print "disqualify P" p }
' prize_log > dispute_log

"$PROGRAM" dispute_log > dispute_report

test "$(awk '/disqualified$/ { print $1, $2 }' dispute_report)" = \
  "$(awk -v players=$players 'BEGIN { for (p = 1; p < players; p += 2) print "- P" p }')"
test "$(tail -n 2 dispute_report)" = "Of 2000000000.00 in prizes, 1000000000.00 is left over.
The shop owes 0.00, and is owed 1000000020.00."

# 4. Replayed rounds. In a new log, every round is played, thrown away and played again, and each
# name is pasted with a direction mark. Every scrapped score is retracted, and the second draw
# leaves out P0 and their opponent.
awk -v players=$players -v rounds=$rounds 'BEGIN {
  half = players / 2
  mark = "\342\200\216"
  for (p = 0; p < players; p++) print "enter P" p mark
  for (r = 1; r <= rounds; r++) {
    for (again = 0; again <= 1; again++) {
      print "pair " r
      for (p = again; p < half; p++) print "match P" p mark " vs P" (half + (p + r) % half) mark
      for (p = again; p < half; p++) {
        print "result " r " P" p mark " 2-0 P" (half + (p + r) % half) mark
        if (!again) print "retract " r " P" p mark " vs P" (half + (p + r) % half) mark
      }
    }
    print "prizes " r
  }
  for (p = 1; p < half; p++) print "reverse 1 P" p " vs P" (half + (p + 1) % half)
}' > replay_log

"$PROGRAM" replay_log > replay_report

test "$(grep -c '^Round .*, scrapped at line [0-9]*:$' replay_report)" -eq $((players / 2 * rounds))
test "$(grep -c 'had 3 points too .* scrapped at line' replay_report)" -eq \
  $(((players - 2) * (rounds - 1)))
test "$(grep -cE '^  Round [0-9]+ +P[0-9]+$' replay_report)" -eq $((2 * rounds))
test "$(grep -c '^Prize list at line' replay_report)" -eq $rounds
