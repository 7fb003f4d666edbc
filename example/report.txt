The orchestra owes    810.00
Players owe           452.50
To dispute            165.00
The bill's total    1,427.50

What each player owes (the others owe nothing)
Player         Owes  Date        Room  Amount  For
Anna Müller  140.00
                     2027-03-03  201   140.00  private night (twin)
Dana Roth     12.50
                     2027-03-02  202    12.50  extra on line 11
Emil Novak   300.00
                     2027-03-01  305   150.00  upgrade to suite from booking 3 (single, Emil Novak)
                     2027-03-02  305   150.00  upgrade to suite from booking 3 (single, Emil Novak)

Charges to dispute
Date        Room  Guest       Lines  Billed  Disputed  Why
2027-03-01  203   NOVAK/EMIL  6       50.00     50.00  unused fee for a room or guest billed as staying
2027-03-02  204   ADE/FEMI    10     115.00     15.00  the agreed rate is 100.00
                                               100.00  1 free room night earned, billed at 100.00 with 0.00 credited

Room swaps
Date        Room  Guest      Lines  Change
2027-03-02  202   COSTA/BEA  8      twin in place of booking 2 (twin, Chloe Park & Dana Roth)
