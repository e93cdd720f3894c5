#!/usr/bin/env python3
"""Sends a pose on twenty layers with the built program, $PROGRAM, in shots of ten minutes and an hour."""
import json
import os

from twenty_layers import editing_the_middle, seconds_to_show, totals, write_shot


def send_middle_pose(frames, earliest, latest):
    """Returns how long the slower of a refusal and a send took."""
    write_shot(frames)
    needed = totals()
    sent_to = frames // 2 + 1001
    with editing_the_middle(frames) as keyboard:
        seconds_to_show(keyboard, "T", "frame:")
        refusing = seconds_to_show(keyboard, "2\r", earliest, latest)
        sending = seconds_to_show(keyboard, "T+1000\rT", "frame:")
        os.write(keyboard, b"\r")

    with open("shot.json") as file:
        for layer in json.load(file)["layers"]:
            assert layer["lane"]["holds"][frames // 4]["start"] == sent_to
    assert totals() == needed
    print(f"{frames} frames: refused in {refusing:.2f} s, sent in {sending:.2f} s")
    return max(refusing, sending)


assert send_middle_pose(14_400, "3,601", "10,801") < 1
send_middle_pose(86_400, "21,601", "64,801")
