
3379026392 49329 65 2 9063
