{"members": [{"name": "Ali", "paid": 100}, {"name": "Bee", "paid": 300}, {"name": "Chan", "paid": 300}], "pool": 100}
