{"paid": 7, "plan": "fire"}