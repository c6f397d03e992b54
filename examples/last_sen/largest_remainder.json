{"paid": [300, 100, 200, 100], "pool": 1004}
