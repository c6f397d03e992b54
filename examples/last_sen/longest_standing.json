{"members": [{"name": "devi", "paid": 100, "claims": 0, "years": 9}, {"name": "Ali", "paid": 200, "claims": 50, "years": 20}, {"name": "Zul", "paid": 300, "claims": 0, "years": 9}, {"name": "Bee", "paid": 400, "claims": 0, "years": 12}], "prizes": 2}
