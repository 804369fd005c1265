test,kind,pool_group
Metals,paint,coatings
Metals,ink,coatings
Metals,PVC,plastics
Metals,ABS,plastics
Metals,metal,
Phthalates,paint,coatings
Phthalates,PVC,plastics
