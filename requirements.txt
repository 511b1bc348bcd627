# The scanner only uses Python's standard library.
# files: src/scanning
