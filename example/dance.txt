# There and back, round and round. The guides lead from first.png to second.png.
pose 12: first.png
move 23 ease: guides.txt
pose 6: second.png
move 23 ease back: guides.txt
