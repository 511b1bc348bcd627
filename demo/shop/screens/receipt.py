from ..storage import orders


class Receipt:
    def show(self):
        print(orders.describe(self))
