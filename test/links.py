"""A figure as the text after an address's "#", written out apart from the page's own code."""
import base64
import struct

# A link adds this to the x of a corner that begins a new stroke.
LIFT = 0x8000


def encode(corners):
    code = base64.urlsafe_b64encode(b"".join(struct.pack(">HH", *corner) for corner in corners))
    return f"{len(corners)}.{code.decode().rstrip('=')}"


def decode(text):
    _, code = text.split(".")
    return list(struct.iter_unpack(">HH", base64.urlsafe_b64decode(code + "==")))
