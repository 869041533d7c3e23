# Border Axle Scale

A TCP server that plays a drive-over truck scale at a border crossing. SPEC.md describes it.
