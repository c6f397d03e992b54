{"years": 5, "paid": 40}