{"paid": [0, 4, 5]}