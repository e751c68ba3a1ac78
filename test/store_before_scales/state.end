
2375397098 1697 6 2 1487
