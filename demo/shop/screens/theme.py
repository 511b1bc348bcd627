CURRENCY = "$"
