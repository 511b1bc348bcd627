"""The three things that scanner.py works out about a module, beyond its imports."""
