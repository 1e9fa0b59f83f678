
4046807984 17466 24 2 8571
