# Animation Exposure Lanes

A full-screen terminal editor for a hand-drawn shot's exposure sheet.
