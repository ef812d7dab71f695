# Elevator floor configuration

An HTTP service on Postgres that inserts, removes and relabels a building's floors, and keeps every
car's stops, buttons and special destinations pointing at the right landing.
