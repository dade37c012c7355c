name,start,target,heat_per_degree
Kiln exhaust,260,120,3.2
Cooling-zone air,340,140,1.5
Dryer exhaust,85,45,7.5
Compressor oil,90,60,2.4
Dryer air,15,170,3.4
Combustion air,15,300,1.1
Preheater air,130,240,2.8
Wash water,12,60,1.75
