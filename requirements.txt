# The scanner only uses Python's standard library.
