name,start,target,heat_per_degree
Flue gas,260,30,2
Wash water,40,80,3
Dryer air,80,120,1
Slip heating,120,160,3
Mould dryer,160,200,1
Combustion air,200,280,2
