{"rows": [["Ali", 300, 0], ["Siti", 0, 50]], "strict": false, "this_year": true}
