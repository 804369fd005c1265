material,test,analyte,result_ppm
Sơn đỏ,Metals,Pb,12
Sơn đỏ,Phthalates,DEHP,ND
Sơn vàng,Metals,Pb,<10
Sơn vàng,Metals,Pb,140
Sơn trắng,Metals,Pb,ND
PVC vàng,Metals,Cd,ND
PVC vàng,Phthalates,DEHP,180
