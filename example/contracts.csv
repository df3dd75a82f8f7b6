size,min_trays,max_trays,extra_price
27,300,,
36,,500,4
