{ "floor_cm2": 1800, "water": { "hardness": { "min": 6, "max": 20 } } }
