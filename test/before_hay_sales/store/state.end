
3388575664 19808 29 2 9533
