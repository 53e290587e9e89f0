species,count,owned
Angelfish,2,
Neon tetra,3,3
Blue ram,2,
