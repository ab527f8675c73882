id,kind,group,product,category,percent_off,amount_off,min_cases,min_units,from,to
CANS-10,quantity,everyone,,cans,5,,10,,,
CANS-PALLET,quantity,everyone,,cans,12,,,500,,
WINTER,promotion,grocers,,cans,,1.00,,,2027-02-01,2027-02-14
BEAN-DAYS,promotion,everyone,BEANS,,,1.00,,,2027-02-15,2027-02-28
NEW-OIL,promotion,everyone,OIL,,10,,,,2027-03-01,2027-03-31
