# Where a Fire Line Fits

Finds a containment line that crews could finish ahead of a practice wildfire.
