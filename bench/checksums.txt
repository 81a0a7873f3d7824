default: d64060f36bf83a73
caverns 1: 341cf6d5581c63fc
caverns 2: c678bc451f595f41
caverns 3: ecbfa6cea7b113d0
caverns 4: 3d1f5f29f1150ac5
warren 1: 3559bba481696120
warren 2: 7a1267ddf02dc95a
warren 3: 2445145055936b79
warren 4: 618ea29e97baf00c
grottoes 1: 79f30f00fd55880e
grottoes 2: 488685e1b140a73c
grottoes 3: 26df4f64d59d3bfa
grottoes 4: 91b9d9ae88480817
tunnels 1: 49c1d24a91bc9426
tunnels 2: c666c2447501a592
tunnels 3: 914b1b1ec85092f9
tunnels 4: ab71d3c6574657a3
