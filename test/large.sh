#!/bin/sh
# Replays a tournament far larger than a shop's, in which every score of round 1 was entered the
# wrong way round, and nobody noticed until the end.
set -eu

players=2000
rounds=15

awk -v players=$players -v rounds=$rounds 'BEGIN {
  half = players / 2
  for (p = 0; p < players; p++) print "enter P" p
  for (r = 1; r <= rounds; r++) {
    print "pair " r
    for (p = 0; p < half; p++) print "match P" p " vs P" (half + (p + r) % half)
    for (p = 0; p < half; p++) {
      score = (p * r) % 7 < 3 ? "2-1" : "0-2"
      print "result " r " P" p " " score " P" (half + (p + r) % half)
    }
  }
  for (p = 0; p < half; p++) print "reverse 1 P" p " vs P" (half + (p + 1) % half)
}' > log

"$PROGRAM" log > report

# Every match after round 1 is affected, and has a reason for each of its two players.
later_matches=$((players / 2 * (rounds - 1)))
test "$(grep -c AFFECTED report)" -eq $later_matches
test "$(grep -c 'round 1 score was wrong' report)" -eq $later_matches
test "$(grep -c 'had 3 points too' report)" -eq $((later_matches * 2))
