test,sample_mg,min_portion_mg,max_pool,margin_percent,alone_percent
Metals,100,10,5,20,50
Phthalates,50,10,3,20,50
