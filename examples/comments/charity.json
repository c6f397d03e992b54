{"members": [{"paid": 300, "lapsed": false}, {"paid": 200, "lapsed": true}]}
