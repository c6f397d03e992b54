{"income": 1000, "costs": 350.5}
