# Booked in the Wrong Unit

An HTTP service on Postgres that finds stock movements that were booked in the wrong unit.
