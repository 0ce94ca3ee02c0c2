# Ticket Merge and Split

A help desk service on Postgres that merges and splits tickets, and remembers exactly who may read each message.
