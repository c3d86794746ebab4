# Alloy Melting Furnace
A simulated vacuum furnace with a line protocol, for rehearsing melt recipes.
