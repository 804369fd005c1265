test,analyte,kind,limit_ppm
Metals,Pb,paint,90
Metals,Cd,paint,75
Metals,Pb,ink,90
Metals,Cd,ink,75
Metals,Pb,PVC,100
Metals,Cd,PVC,100
Metals,Pb,ABS,100
Metals,Cd,ABS,100
Metals,Pb,metal,100
Metals,Cd,metal,100
Phthalates,DEHP,paint,1000
Phthalates,DINP,paint,1000
Phthalates,DEHP,PVC,1000
Phthalates,DINP,PVC,1000
