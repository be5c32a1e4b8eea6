# Made-up physics. The symbols go from the hardest to the simplest.
symbols p q m g

rule p^2 -> m^2 - 2 g q
rule p q -> q^2 + 3 m
rule q^2 -> m g - 1
rule g^2 -> 0

formula p^6 - 4 p^3 q^2 + 5 q^4
formula 2 m^2 - 7
