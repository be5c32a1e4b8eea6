# Expands (b + 1)^3.
symbols a b
rule a -> b + 1
formula a^3
