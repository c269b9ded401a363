"""Reads the text back from a PDF that Chromium printed."""
import re
import zlib


def text_of(pdf):
    """All of the text, in the order that it was drawn, with no spaces."""
    objects = dict(re.findall(rb"(?s)(\d+) 0 obj\n(.*?)\nendobj\n", pdf))

    def stream(number):
        return zlib.decompress(objects[number].split(b"stream\n", 1)[1])

    def alphabet(font):
        table = stream(re.search(rb"/ToUnicode (\d+)", objects[font])[1]).decode().split("endcodespacerange")[1]
        letters = {}
        for line in table.splitlines():
            match re.findall(r"<(\w+)>", line):
                case [code, letter]:
                    letters[int(code, 16)] = bytes.fromhex(letter).decode("utf-16-be")
                case [first, last, letter]:
                    for step in range(int(last, 16) - int(first, 16) + 1):
                        letters[int(first, 16) + step] = chr(int(letter, 16) + step)
        return letters

    fonts = {name: alphabet(font) for name, font in set(re.findall(rb"/(F\d+) (\d+) 0 R", pdf))}
    text = []
    for page in re.findall(rb"/Contents (\d+) 0 R", pdf):
        for name, codes in re.findall(rb"/(F\d+) [\d.]+ Tf|<(\w+)> Tj", stream(page)):
            if name:
                letters = fonts[name]
            else:
                size = 4 if len(codes) % 4 == 0 else 2
                text += [letters[int(codes[at : at + size], 16)] for at in range(0, len(codes), size)]
    return "".join("".join(text).split())
