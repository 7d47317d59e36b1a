{
  "aircraft": [
    {"name": "AT76", "clearance": 450, "outline": [
      [0, 0], [143, -217], [143, -1114], [1352, -1154], [1352, -1263], [143, -1386],
      [143, -2337], [365, -2608], [365, -2717], [0, -2663], [-365, -2717], [-365, -2608],
      [-143, -2337], [-143, -1386], [-1352, -1263], [-1352, -1154], [-143, -1114], [-143, -217]
    ]},
    {"name": "E190", "clearance": 450, "outline": [
      [0, 0], [150, -290], [150, -1232], [1436, -2065], [1436, -2210], [150, -1957],
      [150, -3117], [604, -3479], [604, -3624], [0, -3552], [-604, -3624], [-604, -3479],
      [-150, -3117], [-150, -1957], [-1436, -2210], [-1436, -2065], [-150, -1232], [-150, -290]
    ]},
    {"name": "A320", "clearance": 450, "outline": [
      [0, 0], [197, -301], [197, -1277], [1790, -2315], [1790, -2465], [197, -2029],
      [197, -3231], [622, -3607], [622, -3757], [0, -3682], [-622, -3757], [-622, -3607],
      [-197, -3231], [-197, -2029], [-1790, -2465], [-1790, -2315], [-197, -1277], [-197, -301]
    ]},
    {"name": "B752", "clearance": 750, "outline": [
      [0, 0], [188, -379], [188, -1609], [1902, -2712], [1902, -2901], [188, -2555],
      [188, -4070], [760, -4543], [760, -4732], [0, -4637], [-760, -4732], [-760, -4543],
      [-188, -4070], [-188, -2555], [-1902, -2901], [-1902, -2712], [-188, -1609], [-188, -379]
    ]},
    {"name": "B763", "clearance": 750, "outline": [
      [0, 0], [251, -440], [251, -1868], [2378, -3247], [2378, -3467], [251, -2967],
      [251, -4725], [931, -5274], [931, -5494], [0, -5384], [-931, -5494], [-931, -5274],
      [-251, -4725], [-251, -2967], [-2378, -3467], [-2378, -3247], [-251, -1868], [-251, -440]
    ]},
    {"name": "B789", "clearance": 750, "outline": [
      [0, 0], [288, -502], [288, -2136], [3006, -3879], [3006, -4130], [288, -3392],
      [288, -5402], [990, -6030], [990, -6281], [0, -6155], [-990, -6281], [-990, -6030],
      [-288, -5402], [-288, -3392], [-3006, -4130], [-3006, -3879], [-288, -2136], [-288, -502]
    ]},
    {"name": "B77W", "clearance": 750, "outline": [
      [0, 0], [310, -591], [310, -2511], [3240, -4390], [3240, -4685], [310, -3988],
      [310, -6352], [1076, -7091], [1076, -7386], [0, -7238], [-1076, -7386], [-1076, -7091],
      [-310, -6352], [-310, -3988], [-3240, -4685], [-3240, -4390], [-310, -2511], [-310, -591]
    ]},
    {"name": "A388", "clearance": 750, "outline": [
      [0, 0], [357, -582], [357, -2472], [3987, -4784], [3987, -5075], [357, -3927],
      [357, -6254], [1518, -6981], [1518, -7272], [0, -7127], [-1518, -7272], [-1518, -6981],
      [-357, -6254], [-357, -3927], [-3987, -5075], [-3987, -4784], [-357, -2472], [-357, -582]
    ]}
  ],
  "stands": [
    {"name": "A1", "stop": [0, 0], "heading": {"cos": "1", "sin": "0"}},
    {"name": "A2", "stop": [5600, 0], "heading": {"cos": "1", "sin": "0"}},
    {"name": "A3L", "stop": [10400, -200], "heading": {"cos": "1", "sin": "0"}},
    {"name": "A3", "stop": [12500, 0], "heading": {"cos": "1", "sin": "0"}},
    {"name": "A3R", "stop": [14600, -200], "heading": {"cos": "1", "sin": "0"}},
    {"name": "A4", "stop": [19100, 500], "heading": {"cos": "4/5", "sin": "-3/5"}}
  ],
  "obstacles": [
    {"name": "Pier A", "clearance": 450, "outline": [[-4000, 800], [18000, 800], [18800, 1400], [18800, 3800], [-4000, 3800]]},
    {"name": "Blast fence", "clearance": 300, "outline": [[-2900, -1500], [-2900, -8000]]},
    {"name": "Light mast", "clearance": 300, "outline": [[8200, -1200]]},
    {"name": "Service road", "clearance": 300, "outline": [[2500, -7600], [8500, -7600], [8500, -8400], [2500, -8400]]}
  ]
}
