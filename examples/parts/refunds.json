{"rows": [[false, 300], [false, 200]], "pool": 1000}
