{"surplus": 1000}
