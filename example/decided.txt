The orchestra owes    822.50
Players owe           305.00
To dispute            300.00
The bill's total    1,427.50

What each player owes (the others owe nothing)
Player         Owes  Date        Room  Amount  For
Anna Müller  140.00
                     2027-03-03  201   140.00  private night (twin)
Emil Novak   150.00
                     2027-03-02  305   150.00  upgrade to suite from booking 3 (single, Emil Novak)
Femi Ade      15.00
                     2027-03-02  204    15.00  asked for the lake side

Charges to dispute
Date        Room  Guest       Lines  Billed  Disputed  Why
2027-03-01  305   NOVAK/EMIL  4      250.00    150.00  the hotel had no single left
2027-03-01  203   NOVAK/EMIL  6       50.00     50.00  unused fee for a room or guest billed as staying
                                               100.00  1 free room night earned, billed at 100.00 with 0.00 credited

Room swaps
Date        Room  Guest      Lines  Change
2027-03-02  202   COSTA/BEA  8      twin in place of booking 2 (twin, Chloe Park & Dana Roth)

Decisions
Date        Room  Guest       Lines  Amount  From      To         Note
2027-03-01  305   NOVAK/EMIL  4      150.00  players   disputed   the hotel had no single left
2027-03-02  204   ADE/FEMI    10      15.00  disputed  Femi Ade   asked for the lake side
2027-03-02  202   ROTH/DANA   11      12.50  players   orchestra  copies of the parts
