decision,from,to,room,charge,guest,player,note
dispute,,2027-03-01,305,room,,,the hotel had no single left
accept,,,204,room,,Femi Ade,asked for the lake side
pay,,,,extra,ROTH/DANA,,copies of the parts
