genus,species,authority
Aedes,aegypti,"(Linnaeus, 1762)"
Apis,mellifera,"Linnaeus, 1758"
Drosophila,melanogaster,"Meigen, 1830"
Manduca,sexta,"(Linnaeus, 1763)"
