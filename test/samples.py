"""The largest variant that the limits allow, for the scripts that need one."""

# Both lists have 500 names of 80 characters. Each character of a wide name takes 4 bytes, or 12 in a
# request, and the names differ only in the last.
ASCII_NAMES = [f"{i:080}" for i in range(500)]
WIDE_NAMES = ["\U0001f600" * 79 + chr(0x1F300 + i) for i in range(500)]


def largest_shapes(names, fills, lettering=False):
    """500 shapes with 2,000 touches. Each lists the next four, and they take the fills in turn."""
    return [
        {
            "name": names[i],
            "fill": fills[i % len(fills)],
            "touches": [names[(i + step) % 500] for step in range(1, 5)],
            "locked": False,
            "lettering": lettering,
        }
        for i in range(500)
    ]
