species,count
Neon tetra,10
Kribensis,2
Blue ram,2
Bristlenose pleco,1
