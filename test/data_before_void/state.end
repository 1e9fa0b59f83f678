
2924134412 8970 12 3 6958
