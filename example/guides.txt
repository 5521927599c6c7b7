# NAME: segment in the first picture -> segment in the second. Left and right are as you see them.
spine:           250,300 246,196 -> 240,302 250,198
head:            246,196 236,132 -> 250,198 262,136
left side:       229,300 214,208 -> 219,300 216,202
right side:      271,300 280,204 -> 261,304 282,212
left upper arm:  214,208 160,246 -> 216,202 164,162
left forearm:    160,246 104,250 -> 164,162 146,106
fan:             104,250 38,232  -> 146,106 150,38
fan, lower rib:  104,250 49,291  -> 146,106 95,61
fan, upper rib:  104,250 77,187  -> 146,106 202,67
right upper arm: 280,204 336,166 -> 282,212 340,244
right forearm:   336,166 338,102 -> 340,244 398,226
right hand:      338,102 320,78  -> 398,226 418,204
skirt, left:     229,300 130,530 -> 219,300 150,548
skirt, middle:   250,300 250,560 -> 240,302 290,548
skirt, right:    271,300 352,546 -> 261,304 430,468
pleat, left:     240,300 190,545 -> 230,301 220,548
pleat, right:    260,300 301,553 -> 250,303 360,508
hem, left:       130,530 250,560 -> 150,548 290,548
hem, right:      250,560 352,546 -> 290,548 430,468
left foot:       226,560 206,596 -> 232,560 216,596
right foot:      276,560 290,598 -> 290,552 316,586
