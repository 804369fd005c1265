test,sample,material,weighed_mg,analyte,reading_ppm
Metals,1,Sơn đỏ,25.0,,
Metals,1,Sơn trắng,25.1,,
Metals,1,Mực đen,24.9,,
Metals,1,Sơn cam,25.0,,
Metals,1,,,Pb,11
Metals,1,,,Cd,ND
Metals,2,ABS xanh,33.3,,
Metals,2,PVC đen,33.4,,
Metals,2,PVC vàng,33.3,,
Metals,2,,,Pb,<10
Metals,2,,,Cd,ND
Metals,3,Sơn vàng,100.1,,
Metals,3,,,Pb,132
Metals,3,,,Cd,ND
Metals,4,Trục thép,100.2,,
Metals,4,,,Pb,<10
Metals,4,,,Cd,ND
Phthalates,1,PVC vàng,25.0,,
Phthalates,1,PVC đen,25.0,,
Phthalates,1,,,DEHP,650
Phthalates,1,,,DINP,ND
Phthalates,2,Sơn đỏ,16.6,,
Phthalates,2,Sơn vàng,16.7,,
Phthalates,2,Sơn trắng,16.7,,
Phthalates,2,,,DEHP,ND
Phthalates,2,,,DINP,ND
Phthalates,3,Sơn cam,50.0,,
Phthalates,3,,,DEHP,85
Phthalates,3,,,DINP,ND
