
4159720143 14085 9 3 11660
