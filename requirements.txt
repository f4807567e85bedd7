# The draws need only Python's standard library.
