from typing import TYPE_CHECKING

from .. import money
from . import customers

if TYPE_CHECKING:
    from ..screens.receipt import Receipt

TOTAL = 1250


def describe(receipt: "Receipt"):
    return f"{customers.NAME} owes {money.format_cents(TOTAL)}"
