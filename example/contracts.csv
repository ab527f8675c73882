id,customer,group,product,price,from,to
C-101,corner,,BEANS,18.00,2027-01-01,2027-12-31
C-102,,cafes,OIL,43.00,,
