reply 1799297887836336 96 0 4e50413100000000d9ad93a83593e62500066473af73183600066473af73183d00600000000000007a3cac7276ff90d1000000000000000000000001000000000000000000000000000000000000000000000000000000000000000000000001
probe 1799297887836382 1 96 96
reply 1799297887836488 96 0 4e50413100000001d9ad93a83593e62500066473af73191a00066473af73191b00600000000000007a3cac7276ff90d1000000000000000100000002000000010000000000000000000000000000000000000000000000000000000000000003
probe 1799297888837693 2 96 96
reply 1799297888838251 96 0 4e50413100000002d9ad93a83593e62500066473af82617a00066473af82617e00600000000000007a3cac7276ff90d1000000000000000200000003000000020000000000000000000000000000000000000000000000000000000000000007
probe 1799297889837637 3 96 96
reply 1799297889838208 96 0 4e50413100000003d9ad93a83593e62500066473af91a38400066473af91a38800600000000000007a3cac7276ff90d100000000000000030000000400000003000000000000000000000000000000000000000000000000000000000000000f
probe 1799297890838437 4 96 96
probe 1799297891837797 5 96 96
probe 1799297892838191 6 96 96
probe 1799297893838556 7 96 96
probe 1799297894837988 8 96 96
probe 1799297895838429 9 96 96
reply 1799297895839029 96 0 4e50413100000009d9ad93a83593e62500066473afed346800066473afed346c00600000000000007a3cac7276ff90d10000000000000004000000050000000900000000000000000000000000000000000000000000000000000000000003c1
probe 1799297896838297 10 96 96
reply 1799297896838776 96 0 4e5041310000000ad9ad93a83593e62500066473affc75f300066473affc75ff00600000000000007a3cac7276ff90d10000000000000005000000060000000a0000000000000000000000000000000000000000000000000000000000000783
probe 1799297897839050 11 96 96
reply 1799297897839515 96 0 4e5041310000000bd9ad93a83593e62500066473b00bbb1900066473b00bbb1c00600000000000007a3cac7276ff90d10000000000000006000000070000000b0000000000000000000000000000000000000000000000000000000000000f07
probe 1799297898838809 12 96 96
reply 1799297898839389 96 0 4e5041310000000cd9ad93a83593e62500066473b01afc8f00066473b01afc9300600000000000007a3cac7276ff90d10000000000000007000000080000000c0000000000000000000000000000000000000000000000000000000000001e0f
probe 1799297899838627 13 96 96
reply 1799297899839164 96 0 4e5041310000000dd9ad93a83593e62500066473b02a3de000066473b02a3de400600000000000007a3cac7276ff90d10000000000000008000000090000000d0000000000000000000000000000000000000000000000000000000000003c1f
probe 1799297900838424 14 96 96
probe 1799297901837849 15 96 96
probe 1799297902838311 16 96 96
reply 1799297902838868 96 0 4e50413100000010d9ad93a83593e62500066473b058039900066473b058039d00600000000000007a3cac7276ff90d1000000000000000b0000000c00000010000000000000000000000000000000000000000000000000000000000001e0ff
probe 1799297903839234 17 96 96
reply 1799297903839697 96 0 4e50413100000011d9ad93a83593e62500066473b067493d00066473b067494000600000000000007a3cac7276ff90d1000000000000000c0000000d00000011000000000000000000000000000000000000000000000000000000000003c1ff
probe 1799297904838989 18 96 96
reply 1799297904839576 96 0 4e50413100000012d9ad93a83593e62500066473b0768ac500066473b0768ac900600000000000007a3cac7276ff90d1000000000000000d0000000e0000001200000000000000000000000000000000000000000000000000000000000783ff
probe 1799297905838876 19 96 96
reply 1799297905839409 96 0 4e50413100000013d9ad93a83593e62500066473b085cc6f00066473b085cc7200600000000000007a3cac7276ff90d1000000000000000e0000000f0000001300000000000000000000000000000000000000000000000000000000000f07ff
probe 1799297906838734 20 96 96
reply 1799297906839238 96 0 4e50413100000014d9ad93a83593e62500066473b0950e1700066473b0950e1b00600000000000007a3cac7276ff90d1000000000000000f000000100000001400000000000000000000000000000000000000000000000000000000001e0fff
reply 1799297909840488 96 0 4e50413100000054d9ad93a83593e62500066473b0c2d99800066473b0c2d99c00600000000000007a3cac7276ff90d1000000000000001000000011000000540000000000000000000000000000000000000000001e0fff0000000000000001
