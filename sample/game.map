# The map of The Lantern of Orra, a sample game.

# A box is 132 pixels wide, and has 3 lines.
box 132 3
space 3

# There are two players, whose names can be up to 42 pixels wide.
names 2 42

# The first letter's byte, the width of each, and the letters.
letters 0x21 2 !
letters 0x27 2 '
letters 0x2C 3 ,-.
letters 0x30 5 0123456789
letters 0x3F 5 ?
letters 0x41 6 ABCDEFGH
letters 0x49 4 I
letters 0x4A 6 JKL
letters 0x4D 7 M
letters 0x4E 6 NOPQRSTUV
letters 0x57 7 W
letters 0x58 6 XYZ
letters 0x61 5 abcdefgh
letters 0x69 2 i
letters 0x6A 4 jk
letters 0x6C 2 l
letters 0x6D 7 m
letters 0x6E 5 nopq
letters 0x72 4 rst
letters 0x75 5 uv
letters 0x77 7 w
letters 0x78 5 xyz
letters 0x80 6 Ñ
letters 0x81 5 ñçü

# The pointer 0x8000 reaches this bank's first byte.
bank village 0x0100..0x0400 0x8000
  table elder 0x0100 3
  table shop 0x0106 4
  text 0x0120..0x0200
  spare 0x0280..0x02C0
  spare 0x03A0..0x0400

# This bank's table is in the file's header.
bank lighthouse 0x0400..0x0600 0x4000
  table keeper 0x0040 3
  text 0x0410..0x04A0
  spare 0x05B0..0x0600
