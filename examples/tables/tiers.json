{"amount": 1600}