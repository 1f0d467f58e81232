# Philosophers at Dinner

A card game of reserving shared cutlery, served over TCP. SPEC.md describes it.
