species,count
Neon tetra,10
Bronze cory,6
Blue ram,2
