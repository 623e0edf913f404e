
2618252953 12653 16 2 9063
