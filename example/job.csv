product,material,kind,mg_per_toy
Xe đua,Sơn đỏ,paint,120
Xe đua,Sơn vàng,paint,45
Xe đua,Sơn trắng,paint,30
Xe đua,Mực đen,ink,25
Xe đua,ABS xanh,ABS,42000
Xe đua,PVC đen,PVC,6000
Xe đua,Trục thép,metal,3500
Vịt tắm,PVC vàng,PVC,28000
Vịt tắm,Sơn đỏ,paint,18
Vịt tắm,Sơn trắng,paint,8.5
Vịt tắm,Sơn cam,paint,60
Xe mini,Sơn đỏ,paint,35
Xe mini,ABS xanh,ABS,9000
