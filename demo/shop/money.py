from .screens.theme import CURRENCY


def format_cents(cents):
    return f"{CURRENCY}{cents / 100:.2f}"
