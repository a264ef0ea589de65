
3886173588 5837 7 2 3015
