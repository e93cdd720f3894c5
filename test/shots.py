"""Helps scripts to make long shots, and to write and read their files."""
import json
import os


def drawing_on_twos(layer, frame):
    """Each layer reuses a different number of drawings."""
    return f"D{(frame - 1) // 2 % (50 + layer)}"


def shot_on_twos(frames, layers):
    def lane(layer):
        on_twos = [
            {"start": start, "frames": 2, "content": {"drawing": drawing_on_twos(layer, start)}}
            for start in range(1, frames, 2)
        ]
        return {"length": frames, "holds": on_twos}

    return {"length": frames, "layers": [{"name": f"L{layer}", "lane": lane(layer)} for layer in range(layers)]}


def write_shot(path, shot):
    with open(path, "w") as file:
        file.write(json.dumps(shot))


def lanes(path):
    """Gives each layer's holds as the file has them, from the front."""
    with open(path) as file:
        return [layer["lane"]["holds"] for layer in json.load(file)["layers"]]


def holds(path):
    """Gives the front layer's drawings, each with its first and last frame, or None if there's no file."""
    if not os.path.exists(path):
        return None
    return [(hold["content"]["drawing"], hold["start"], hold["start"] + hold["frames"] - 1) for hold in lanes(path)[0]]


def count_pins(path):
    """On a long shot, this is much quicker than parsing the file."""
    with open(path, "rb") as file:
        return file.read().count(b'"is_pinned": true')
