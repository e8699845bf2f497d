IESNA:LM-63-2002
[TEST] Made-up data
[TESTLAB] None
[ISSUEDATE] 2027-01-07
[MANUFAC] Example Lighting
[LUMINAIRE] Spotlight with a wrong count
TILT=NONE
1 -1 1 6 2 1 2 0 0 0
1 1 9
0 15 30 60 90 0 90 900 700
200 20 0 900 800 400 30 0
