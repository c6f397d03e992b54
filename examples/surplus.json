{
  "members": [
    {"name": "Aminah", "contribution": 2400, "claims": 0, "years": 12},
    {"name": "Chong Wei", "contribution": 1800, "claims": 650.50, "years": 6},
    {"name": "Devi", "contribution": 1200, "claims": 1500, "years": 9},
    {"name": "Hafiz", "contribution": 960, "claims": 0, "years": 1}
  ],
  "expenses": 1150,
  "loan": 500
}
