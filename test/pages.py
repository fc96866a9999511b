# Takes a PDF that Chromium printed, its number of sheets, and its margins in millimeters, at the top
# and bottom and then at the sides. Fails unless each sheet is whole on a page of its own, and as
# large as the margins allow, up to its own size.
import re
import sys
import zlib

WIDTH, HEIGHT = 210, 279
SLACK = 0.5  # The browser rounds the paper and the margins to pixels and points.
MM = 25.4 / 72


# Where the page puts the white rectangle that's behind every sheet: its left, bottom, right and top.
def sheet_on(page):
    drawn_before, found, _ = page.partition(b"0 0 2100 2790 re")
    assert found, "a page has no sheet"
    saved, (across, down, x, y) = [], (MM, MM, 0, 0)
    for *operands, operator in map(bytes.split, drawn_before.splitlines()):
        if operator == b"q":
            saved.append((across, down, x, y))
        elif operator == b"Q":
            across, down, x, y = saved.pop()
        elif operator == b"cm":
            a, _, _, d, e, f = map(float, operands)
            across, down, x, y = across * a, down * d, x + across * e, y + down * f
    return x, y + down * 2790, x + across * 2100, y


# The drawing commands of one of the PDF's objects, with those of any group that it draws.
def contents(pdf, number):
    head = re.search(rb"\n%s 0 obj\n.*?/Length (\d+)>> stream\n" % number, pdf, re.S)
    drawn = pdf[head.end():head.end() + int(head[1])]
    if b"/FlateDecode" in head[0]:
        drawn = zlib.decompress(drawn)
    return re.sub(rb"/X(\d+) Do\n", lambda group: contents(pdf, group[1]), drawn)


pdf = open(sys.argv[1], "rb").read()
sheets, ends, sides = map(int, sys.argv[2:])
pages = re.findall(rb"/Type /Page\n.*?/MediaBox \[0 0 (\S+) (\S+)\].*?/Contents (\d+)", pdf, re.S)
assert len(pages) == sheets, f"it has {len(pages)} pages"
for across, down, number in pages:
    across, down = float(across) * MM, float(down) * MM
    left, bottom, right, top = sheet_on(contents(pdf, number))
    assert min(left, across - right) > sides - SLACK, "a sheet runs into a side margin"
    assert min(bottom, down - top) > ends - SLACK, "a sheet runs off the top or the bottom"
    scale = min(1, (across - 2 * sides) / WIDTH, (down - 2 * ends) / HEIGHT)
    assert abs(right - left - WIDTH * scale) < 2 * SLACK, f"a sheet is {right - left} mm wide"
    assert abs(top - bottom - HEIGHT * scale) < 2 * SLACK, f"a sheet is {top - bottom} mm high"
