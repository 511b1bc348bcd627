from shop.screens import theme

HEADER = f"customer,total ({theme.CURRENCY})"
