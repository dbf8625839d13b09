
2109565096 6156 30 2 2660
