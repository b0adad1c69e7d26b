# Only Python's standard library is used.
