{"years": 6}