{"members": [{"paid": 400, "claims": 100}, {"paid": 100, "claims": 0}], "pool": 50}
