date,room,type,guest,charge,amount
2027-03-01,201,twin,MUELLER/ANNA,room,140.00
2027-03-01,202,twin,PARK/CHLOE,room,140.00
2027-03-01,305,suite,NOVAK/EMIL,room,250.00
2027-03-01,,single,ADE/FEMI,unused,50.00
2027-03-01,203,single,NOVAK/EMIL,unused,50.00
2027-03-02,201,twin,MUELLER/ANNA,room,140.00
2027-03-02,202,twin,COSTA/BEA,room,140.00
2027-03-02,305,suite,NOVAK/EMIL,room,250.00
2027-03-02,204,single,ADE/FEMI,room,115.00
2027-03-02,202,,ROTH/DANA,extra,12.50
2027-03-03,201,twin,MUELLER/ANNA,room,140.00
