{"paid": [100, 250, 300], "pool": 10000}
