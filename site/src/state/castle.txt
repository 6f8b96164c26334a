palette-fitter 1
scene 160 144
tile-size 8 8
limits 2 16 256

palette 0 #1b1740 #fff1c9 #b9a3c9 #14112b #f2766b #b8324f #3d2a63 #8f88b8 #57507f #8a3f78 #e8795f #62d6b8 #1f8a8a #ffd27a #6d3670 #4b2a5e
palette 1 #35569c #7fa6dd #1f2f66 #ffd27a #14112b #8f88b8 #57507f #3f8f4f #9fd356 #472833 #74433a #f2766b

tile 0 00000000 00000010 00000000 00000000 00000000 02000000 00000000 00000000
tile 1 00000000 00000000 00000000 00000000 00000000 00000000 00000000 00000000
tile 2 00000000 00000000 00002000 00001000 00211120 00001000 00002000 00000000
tile 3 00000111 00011111 00111111 01112211 01112211 11111111 11111111 11211111
tile 4 11100000 11111000 11111100 11111110 11111110 11111111 11111111 11111111
tile 5 00000000 34440000 34444450 35444550 35550000 30000000 30000000 30000000
tile 6 11111111 11221111 12222111 12222110 11221110 11111100 11111000 11100000
tile 7 00000003 00000003 00000034 00000034 00000345 00000345 00003445 00003455
tile 8 00034455 00034555 00345454 00344555 03445555 03454545 34455555 33333333
tile 9 00000000 60006000 00600060 60606060 06060606 66606660 60666066 66666666
tile 10 37777377 37888388 37888388 33333333 37777777 37888888 37888888 33333333
tile 11 66666666 66666666 66666666 66666666 66666666 66666666 66666666 66666666
tile 12 66666666 66666699 66669999 66699999 69999999 99999999 66aaaaaa 66666666
tile 13 66999966 99999999 99999999 99999999 99999999 99999999 aaaaaaaa 66666666
tile 14 66666663 66666663 6666663b 6666663b 666663bc 666663bc 66663bbc 66663bcc
tile 15 37777377 37888333 378833dd 33333dd5 37773d55 37883333 37883ddd 33333ddd
tile 16 77377773 33388873 dd338873 ddd33333 ddd37773 33338873 ddd38873 ddd33333
tile 17 6663bbcc 6663bccc 663bcbcb 663bbccc 63bbcccc 63bcbcbc 3bbccccc 33333333
tile 18 37773ddd 37883333 37877777 33333333 37777777 37888888 37888888 33333333
tile 19 66666666 96669666 66966696 96969696 69696969 99969996 96999699 99999999
tile 20 99999999 99999999 99999999 99999999 99999999 99999999 99999999 99999999
tile 21 99999999 999999aa 9999aaaa 999aaaaa 9aaaaaaa aaaaaaaa 99dddddd 99999999
tile 22 99aaaa99 aaaaaaaa aaaaaaaa aaaaaaaa aaaaaaaa aaaaaaaa dddddddd 99999999
tile 23 99999999 a999a999 99a999a9 a9a9a9a9 9a9a9a9a aaa9aaa9 a9aaa9aa aaaaaaaa
tile 24 aaaaaaaa aaaaaaaa aaaaaaaa aaaaaaaa aaaaaaaa aaaaaaaa aaaaaaaa aaaaaaaa
tile 25 aaaaaaaa aaaaaaaa aaaaaaaa aaaaaaaa aaaaaaaa aaaaaadd aaaaaddd aaaaaddd
tile 26 aaaaaaaa aaaaaaaa aaaadddd addddddd dddddddd dddddddd dddddddd dddddddd
tile 27 aaaaaaae aaaaaaee aaaaaeef aaaaeeff aaaeefef aaeefeff aeefffff efffffff
tile 28 aaaaaaaa aaaaaaaa aa3333aa aa3ee3aa aa3ff3aa 333ff333 eeeffeee 33333333
tile 29 aaaadddd aaaddddd aaaaaaaa aadddddd aadddddd aaaaaaaa aadddddd aaaaaaaa
tile 30 dddddddd dddddddd aaaaaaaa dddddddd dddddddd aaaaaaaa dddddddd aaaaaaaa
tile 31 feffffff efffffff ffffffff ffffffff ffffffff ffffffff ffffffff ffffffff
tile 32 77737777 88838888 88838888 33333333 77777773 88888883 88888883 33333333
tile 33 77737777 88877333 88733ddd 3373dddd 773ddddd 873ddddd 873ddddd 333ddddd
tile 34 37777377 37888388 37888388 33333333 37777777 37883888 37883388 33333333
tile 35 00000000 01110000 00000000 00000110 00000000 02220000 00000000 00002222
tile 36 33333333 01110000 00333333 00000110 03333333 02220000 00003333 00002222
tile 37 45555455 45666466 45666466 44444444 45555555 47666666 47766666 44774444
tile 38 77737777 88338888 88838888 33333333 77777773 88888883 88888883 33333333
tile 39 773ddddd 873dddd3 873ddd33 333ddd33 773dddd3 873dd333 873ddd33 333ddd3d
tile 40 00000000 22220000 00000000 00222222 22222222 22000022 22222222 22222222
tile 41 00033333 22220000 00000333 00222222 22223333 22000022 22222233 22222222
tile 42 88888888 87888878 77787777 77777779 97799799 9999999a aa9aa9aa aaaaaaaa
tile 43 22222222 22222222 22222222 22222222 20002222 22222222 22222222 22222222
tile 44 22222222 22211222 21100122 00222200 22222222 22222222 22222222 22222222
tile 45 22222333 22222222 22222222 22222233 20002222 22222222 22222223 22222222
tile 46 22222212 22222112 22221112 22211112 22111112 21111112 11111112 22222222
tile 47 1bb22222 12222222 12122222 12112222 12111222 12111122 12111112 12222222
tile 48 99999aaa 999a9aaa 999999aa 9999a999 999aaaa9 999aaaa9 9999aa99 9999999a
tile 49 aaaa9aaa aaaa9aaa aaa999aa 9999a999 9aaaaaa9 9aaaaaa9 99aaaa99 a999999a
tile 50 33333333 23333333 22333333 11011011 22222222 22200000 22222222 22222222
tile 51 aaa9aaaa aa99aaaa aa999aaa 999a9999 9aaaaaa9 9aaaaaa9 99aaaa99 a999999a
tile 52 33333333 33333333 33333333 33333333 33333333 33333333 33333333 33333333
tile 53 3ccbbcb3 cbcbbcb3 cbcbb3cb b3cbb3cb 33cbb33b 33cbb333 33cbb333 333b3333
tile 54 34544553 34544545 45344545 45344534 43344533 33344533 33344533 33334333

map 0:0 1:0 1:0 1:0 1:0 0:0h 1:0 1:0 1:0 0:0v 1:0 1:0 0:0hv 1:0 1:0 0:0v 1:0 2:0 1:0 1:0
map 1:0 0:0hv 1:0 3:0 4:0 1:0 1:0 2:0hv 1:0 1:0 1:0 1:0 1:0 1:0 1:0 5:0 1:0 1:0 1:0 1:0
map 1:0 1:0 1:0 4:0hv 6:0 1:0 1:0 1:0 1:0 1:0 1:0 2:0v 1:0 1:0 7:0 7:0h 1:0 1:0 1:0 0:0
map 2:0h 1:0 1:0 1:0 1:0 1:0 0:0v 1:0 1:0 0:0h 1:0 1:0 1:0 1:0 8:0 8:0h 1:0 0:0hv 1:0 1:0
map 9:0 9:0 9:0 9:0 9:0 9:0 9:0 9:0 9:0 9:0 9:0 9:0 9:0 9:0 10:0 10:0h 9:0 9:0 9:0 9:0
map 11:0 11:0 11:0 11:0 11:0 11:0 12:0 13:0 12:0h 11:0 11:0 14:0 14:0h 11:0 15:0 16:0 11:0 14:0 14:0h 11:0
map 12:0 13:0 13:0 12:0h 11:0 11:0 11:0 11:0 11:0 11:0 11:0 17:0 17:0h 11:0 18:0 18:0h 11:0 17:0 17:0h 11:0
map 19:0 19:0 19:0 19:0 19:0 19:0 19:0 19:0 19:0 19:0 19:0 10:0 10:0h 19:0 10:0 10:0h 19:0 10:0 10:0h 19:0
map 20:0 20:0 20:0 20:0 21:0 22:0 22:0 22:0 21:0h 20:0 20:0 16:0h 16:0 20:0 16:0h 16:0 20:0 16:0h 16:0 20:0
map 23:0 23:0 23:0 23:0 23:0 23:0 23:0 23:0 23:0 23:0 23:0 18:0 18:0h 23:0 18:0 18:0h 23:0 18:0 18:0h 23:0
map 24:0 24:0 25:0 26:0 26:0h 25:0h 24:0 24:0 27:0 27:0h 24:0 10:0 10:0h 28:0 10:0 10:0h 28:0 10:0 10:0h 24:0
map 27:0h 24:0 29:0 30:0 30:0 29:0h 24:0 27:0 31:0 31:0h 27:0h 10:0 10:0h 32:0 33:0 33:0h 32:0 34:0 10:0h 24:0
map 35:1 35:1h 35:1 36:1 36:1h 35:1h 35:1 35:1h 35:1 35:1h 35:1 37:1 10:0h 38:0 39:0 39:0h 32:0 10:0 10:0h 35:1h
map 40:1 40:1h 40:1 41:1 41:1h 40:1h 40:1 40:1h 40:1 40:1h 42:1 42:1h 42:1 42:1h 42:1 42:1h 42:1 42:1h 42:1 42:1h
map 43:1 43:1h 44:1 45:1 45:1h 44:1h 46:1 47:1 44:1 43:1h 48:1 49:1 49:1 49:1 49:1 49:1 49:1 49:1 49:1 49:1
map 44:1h 43:1 43:1h 44:1 43:1h 43:1 50:1 50:1h 43:1h 44:1 48:1 51:1 49:1h 52:0 53:0 52:0 54:0 52:0 49:1h 49:1h
map 43:1 44:1h 43:1 43:1h 44:1 43:1h 43:1 44:1h 43:1 43:1h 48:1 49:1 49:1 53:0hv 54:0hv 52:0 52:0 53:0v 49:1 49:1
map 43:1h 43:1 44:1h 43:1 43:1h 44:1 43:1h 43:1 44:1h 43:1 48:1 49:1h 49:1h 49:1h 49:1h 49:1h 49:1h 49:1h 49:1h 49:1h
