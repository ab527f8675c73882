product,name,category,case_size,cost,list_price
BEANS,"Black beans, 400 g",cans,12,14.00,20.00
TOMATO,"Chopped tomatoes, 400 g",cans,24,19.10,26.40
OIL,"Olive oil, 1 l",,6,41.00,54.00
