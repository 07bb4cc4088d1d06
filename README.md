# Stations That Can't Hear Each Other

A TCP server that collects a packet radio club's logs. SPEC.md says what it's for.
