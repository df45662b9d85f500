# A Language Made of Weather

A cooperative game for three to eight players, served over TCP. So far, players can take seats.
