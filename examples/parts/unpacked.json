{"paid": [7, 3]}
