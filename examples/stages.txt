# Eliminates s and drops m^4, and then eliminates u instead.
symbols s t u m
formula s^2 + t^2 + u^2
rule s -> -t - u + 4 m^2
rule m^4 -> 0
then symbols u t s m
rule u -> -t - s + 4 m^2
