#!/usr/bin/env python3
"""Sends a pose on twenty layers with the built program, $PROGRAM, in shots of ten minutes and an hour."""
from editor import Editor, printout
from shots import lanes, shot_on_twos, write_shot


def send_middle_pose(frames, earliest, latest):
    """Returns how long the slower of a refusal and a send took."""
    write_shot("shot.json", shot_on_twos(frames, layers=20))
    needed = printout("shot.json")[0]
    sent_to = frames // 2 + 1001
    with Editor("shot.json") as editor:
        editor.page_down(frames // 2)
        editor.seconds_to_show("T", "frame:")
        refusing = editor.seconds_to_show("2\r", earliest, latest)
        sending = editor.seconds_to_show("T+1000\rT", "frame:")
        editor.type("\rq")
        assert editor.exit_code() == 0

    for holds in lanes("shot.json"):
        assert holds[frames // 4]["start"] == sent_to
    assert printout("shot.json")[0] == needed
    print(f"{frames} frames: refused in {refusing:.2f} s, sent in {sending:.2f} s")
    return max(refusing, sending)


assert send_middle_pose(14_400, "3,601", "10,801") < 1
send_middle_pose(86_400, "21,601", "64,801")
