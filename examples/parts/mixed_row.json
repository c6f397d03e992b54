{"rows": [["Ali", 300], ["Devi", 150.5]]}
