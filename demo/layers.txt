# The highest layer comes first.
layer screens: shop.screens
layer storage: shop.storage

allow shop.storage.export -> shop.screens.theme
allow shop.storage.backup -> shop.screens.theme
