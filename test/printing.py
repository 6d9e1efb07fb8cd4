#!/usr/bin/env python3
"""Checks a printout's colors. A page test can't read those, so this looks at screenshots."""
import struct
import subprocess
import zlib
from pathlib import Path


def photograph(screen, medium, is_dark):
    """Returns the brightness of each pixel of one of the sample home's screens."""
    name = f"{screen.split()[0]}_{medium}_{'dark' if is_dark else 'light'}".lower()
    steps = [
        'tab = open_tab("/")',
        "tab.resize(720, 960)",
        "tab.set_reduced_motion(true)",
        f"tab.set_dark_mode({str(is_dark).lower()})",
        'tab.click("See a sample home")',
        f'tab.click("{screen}")',
        f"tab.set_printing({str(medium == 'paper').lower()})",
        f'tab.screenshot("{name}", whole_page: true)',
    ]
    subprocess.run(["stet", "eval", "site/src/app.stet", "; ".join(steps)], check=True)
    return greens(Path(f"tmp/screenshots/{name}.png").read_bytes())


def greens(png):
    """Decodes just a PNG's green channel, which stands in for brightness."""
    width, height, depth, color_type = struct.unpack(">IIBB", png[16:26])
    channels = {(8, 2): 3, (8, 6): 4}[depth, color_type]
    packed, at = b"", 8
    while at < len(png):
        size, kind = struct.unpack(">I4s", png[at : at + 8])
        if kind == b"IDAT":
            packed += png[at + 8 : at + 8 + size]
        at += size + 12

    data, stride = zlib.decompress(packed), 1 + width * channels
    pixels, above = [], [0] * (width + 1)
    for start in range(0, height * stride, stride):
        row = [0]
        for x, byte in enumerate(data[start + 2 : start + stride : channels]):
            row.append((byte + predict(data[start], row[x], above[x + 1], above[x])) % 256)
        pixels += row[1:]
        above = row
    return pixels


def predict(png_filter, left, up, corner):
    if png_filter < 4:
        return (0, left, up, (left + up) // 2)[png_filter]
    return min(left, up, corner, key=lambda near: abs(left + up - corner - near))


def share(pixels, low, high):
    return sum(low <= pixel <= high for pixel in pixels) / len(pixels)


for screen in ["Rooms", "Stairs & route", "Truck & crew", "Quote"]:
    in_dark, in_light = (photograph(screen, "paper", is_dark) for is_dark in (True, False))

    # Chromium smooths a few pixels of a curve differently from one run to the next.
    differences = [abs(a - b) for a, b in zip(in_dark, in_light, strict=True)]
    assert share(differences, 0, 4) > 0.9999, f"{screen} should print the same in either mode"

paper = photograph("Quote", "paper", is_dark=True)
assert share(paper, 255, 255) > 0.75, "the quote should print on white"
assert share(paper, 0, 80) > 0.005, "the quote should print in dark ink"
assert share(photograph("Quote", "screen", is_dark=True), 0, 80) > 0.75, "the screen should stay dark"
