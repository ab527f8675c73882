customer,name,groups
corner,Corner Market,grocers
luna,Café Luna,cafes
