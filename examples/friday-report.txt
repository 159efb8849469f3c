Round 1
=======
Paired at line 10, with everyone on 0 points.

Played:
  Ann Lee 1-2 Bo  corrected at line 32
  Cy 2-1 Di       corrected at line 43
  Eve 2-0 Flo     entered late at line 23
  Gus (bye)

Round 2
=======
Paired at line 18, on these standings:
  Place  Player   Points    OMW%     GW%    OGW%
      1  Cy            3   33.33  100.00   33.33
      2  Ann Lee       3   33.33   66.67   33.33
      3  Gus           3       -  100.00       -
      4  Di            0  100.00   33.33  100.00
      5  Bo            0  100.00   33.33   66.67
      6  Eve           0       -       -       -
      6  Flo           0       -       -       -

Paired again at line 25, on these standings:
  Place  Player   Points    OMW%     GW%    OGW%
      1  Cy            3   33.33  100.00   33.33
      1  Eve           3   33.33  100.00   33.33
      3  Ann Lee       3   33.33   66.67   33.33
      4  Gus           3       -  100.00       -
      5  Di            0  100.00   33.33  100.00
      5  Flo           0  100.00   33.33  100.00
      7  Bo            0  100.00   33.33   66.67

Played:
  Ann Lee 0-2 Gus  AFFECTED
  Cy 1-2 Eve       entered late at line 39
  Bo 2-1 Di        AFFECTED
  Flo (bye)

Scrapped:
  Ann Lee vs Cy  at line 25
  Gus vs Eve     at line 25
  Bo vs Flo      at line 25
  Di (bye)       at line 25

Round 3
=======
Paired at line 35, on these standings:
  Place  Player   Points    OMW%     GW%    OGW%
      1  Gus           6   33.33  100.00   33.33
      2  Bo            6   33.33   66.67   33.33
      3  Flo           3  100.00   50.00  100.00
      4  Eve           3   50.00  100.00   50.00
      5  Cy            3   33.33  100.00   33.33
      6  Ann Lee       0  100.00   33.33   83.33
      6  Di            0  100.00   33.33   83.33  withdrawn

Played:
  Gus 1-1-1 Bo
  Cy 2-1 Flo
  Eve 2-0 Ann Lee

Corrected scores
================
Round 1, Ann Lee vs Bo:
  line 15  Ann Lee 2-1 Bo  in force at 2 draws: line 18, line 25
  line 32  Ann Lee 1-2 Bo
It affected:
  Round 2  Ann Lee vs Gus  Ann Lee had 3 points too many
  Round 2  Bo vs Di        Bo had 3 points too few

Round 1, Cy vs Di:
  line 16  Cy 2-0 Di  in force at 3 draws: line 18, line 25, line 35
  line 43  Cy 2-1 Di
It affected no match.

Wrong points groups
===================
  Round  Match           Paired on  Really on  Why
      2  Ann Lee vs Gus  3 vs 3     0 vs 3     Ann Lee's round 1 score was wrong
      2  Bo vs Di        0 vs 0     3 vs 0     Bo's round 1 score was wrong
      3  Eve vs Ann Lee  3 vs 0     6 vs 0     Eve's round 2 result was late

Changed places and tiebreaks
============================
With each score as it was first entered -> as it was corrected:
   Place  Player   Points            OMW%             GW%            OGW%
       1  Eve           9           44.44           85.71  46.23 -> 43.92
       2  Gus           7  38.89 -> 55.56           76.19  40.74 -> 46.30
  4 -> 3  Bo       4 -> 7           48.15  48.15 -> 59.26           47.62
  3 -> 4  Cy            6           55.56  62.50 -> 55.56           53.97
       5  Flo           3           83.33           42.86  74.11 -> 70.63
       6  Ann Lee  3 -> 0  74.07 -> 85.19           33.33  70.02 -> 73.72
       7  Di            0  55.56 -> 72.22           33.33  55.32 -> 57.41

Final places
============
  Place  Player   Points   OMW%    GW%   OGW%
      1  Eve           9  44.44  85.71  43.92
      2  Gus           7  55.56  76.19  46.30
      3  Bo            7  48.15  59.26  47.62
      4  Cy            6  55.56  55.56  53.97
      5  Flo           3  83.33  42.86  70.63
      6  Ann Lee       0  85.19  33.33  73.72
      7  Di            0  72.22  33.33  57.41  withdrawn
