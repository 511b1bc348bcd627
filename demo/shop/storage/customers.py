NAME = "Ann"


def balance():
    from .orders import TOTAL

    return -TOTAL
