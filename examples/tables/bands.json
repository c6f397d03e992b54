{"members": [{"years": 6, "paid": 100}, {"years": 10, "paid": 200}, {"years": 1, "paid": 50}]}