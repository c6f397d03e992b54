{"members": [{"paid": 400}, {"paid": 100}, {"paid": 0}]}
