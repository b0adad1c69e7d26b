"""Runs a script in this Python, which is much quicker than starting another for it."""
import contextlib
import io
import sys


class OutOfSteps(BaseException):
    """Unseen code raises this to stop a random script, which may never end."""


def output_of(source, unseen=None, shown_errors=(), **variables):
    """Returns what a script prints, and then the type of its error if that's among `shown_errors`.

    The script can import `unseen`, and starts with these variables.
    """
    code = compile(source, "script", "exec")
    sys.modules["unseen"] = unseen
    with contextlib.redirect_stdout(io.StringIO()) as output:
        try:
            exec(code, variables)
        except shown_errors as error:
            print(type(error))
    return output.getvalue()
