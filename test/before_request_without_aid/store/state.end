
2430187751 23175 40 2 10143
