test,analyte,detection_ppm
Metals,Pb,10
Metals,Cd,14
Phthalates,DEHP,50
Phthalates,DINP,100
