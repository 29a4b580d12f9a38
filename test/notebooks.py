"""Saved matches for a tab to start with. A match is the color stared at, its ghost and its time."""
import json

# A round of Coral, Green, Blue, Gold, Teal and Orchid, in which a thumb slipped on Blue.
SLIP = [
    (0xFF8386, 0x79BBBF, 4000),
    (0x5ECB43, 0xC89CD2, 5000),
    (0x7DAEFF, 0xD999AC, 14000),
    (0xE1A102, 0x94AFDB, 6000),
    (0x05C5CD, 0xD0A09F, 12000),
    (0xE47DFB, 0x90BC86, 13000),
]


def rgb(color):
    return {"red": color >> 16, "green": color >> 8 & 255, "blue": color & 255}


def saving(matches):
    """The JavaScript that saves these matches as the page would."""
    saved = [
        {"stared_at": rgb(color), "ghost": rgb(ghost), "fade_ms": fade_ms}
        for color, ghost, fade_ms in matches
    ]
    return f"localStorage.notebook = JSON.stringify({json.dumps({'matches': saved})})\n"
