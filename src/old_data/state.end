
2732559920 9311 20 2 4138
