"""Python code that several of the scripts' jobs have in common."""

# Waits for an open-file write lock on these bytes.
LOCK_BYTES = """
def lock_bytes(file, first, last):
    span = struct.pack('hhqqi4x', fcntl.F_WRLCK, 0, first, last - first + 1, 0)
    fcntl.fcntl(file, fcntl.F_OFD_SETLKW, span)
"""


def pool_of_cats(size):
    """Every cat reads the same pipe, and has inherited its `write_end`."""
    return f"""
read_end, write_end = os.pipe()
for _ in range({size}):
    subprocess.Popen(['cat'], stdin=read_end, pass_fds=[write_end])
"""
