import server/scenarios
import ./airport_json { body, in_a_row, stand }
import ./main { printed, with_tool }
import ./sample { dart, fenced, jet, perimeter }

const table_header = "stand,aircraft,other_stand,other,verdict,required_cm,distance_cm,"
  + "exact_squared_distance,x,y,other_x,other_y\n"

test "the table lists each nearby pairing, with the obstacles first" with scenarios {
  with_tool(() => {
    expect printed("table airport.json").lines() == [
      "stand,aircraft,other_stand,other,verdict,required_cm,distance_cm,exact_squared_distance,x,y,other_x,other_y",
      "2,medium,,wall,allowed,450,500.0,250000,7000.0,-3000.0,7500.0,-3000.0",
      "2,large,,wall,outlines_meet,750,0.0,0,7500.0,-2500.0,7500.0,-2500.0",
      "1,large,2,small,allowed,750,1000.0,1000000,3000.0,-3000.0,4000.0,-3000.0",
      "1,large,2,medium,outlines_meet,750,0.0,0,3000.0,-3000.0,3000.0,-3000.0",
    ]
  })
}

test "a heading turns an aircraft clockwise about its stop" with scenarios {
  airport = airport_json.file(
    [dart.replace("300", "500")],
    [stand("1", (0, 0), cos: "0", sin: "1"), stand("2", (300, 400), cos: "-4/5", sin: "-3/5")],
    [body("Mast", 0, [(-2501, 700)])],
  )
  with_tool(() => {
    expect printed("table -", airport) == table_header + """
      1,dart,,Mast,allowed,500,501.0,251001,-2000.0,700.0,-2501.0,700.0
      1,dart,2,dart,allowed,500,500.0,250000,0.0,0.0,300.0,400.0

      """
  })
}

test "a slanting road is measured exactly, at the clearance and at the margin" with scenarios {
  airport = airport_json.file(
    [dart],
    [
      stand("1", (0, 0)),
      stand("2", (40000, 30001)),
      stand("3", (80000, 59376)),
      stand("4", (-40000, -30625)),
    ],
    [body("Road", 300, [(-120000, -89625), (120000, 90375)])],
  )
  with_tool(() => {
    expect printed("table -", airport) == table_header + """
      1,dart,,Road,allowed,300,300.0,90000,0.0,0.0,-180.0,240.0
      2,dart,,Road,too_close,300,299.2,2238016/25,40000.0,30001.0,39820.5,30240.4
      3,dart,,Road,allowed,300,799.2,15968016/25,80000.0,59376.0,79520.5,60015.4

      """
  })
}

test "an open line has one row, with the closest points of all of it" with scenarios {
  (outline, row): (List<(i32, i32)>, Str) = each(
    ([(-3000, -4000), (-3000, 300), (4000, 300)], "allowed,300,300.0,90000,0.0,0.0,0.0,300.0"),
    (
      [(-4000, 299), (4000, 6000), (-4000, 6000), (4000, 299), (-4000, 299)],
      "too_close,300,299.0,89401,0.0,0.0,0.0,299.0",
    ),
    ([(-1100, -900), (-1100, 0), (0, 0)], "outlines_meet,300,0.0,0,0.0,0.0,0.0,0.0"),
    ([(0, -900), (90, -990), (-90, -990)], "inside,300,0.0,0,0.0,-900.0,0.0,-900.0"),
  )
  with_tool(() => {
    expect printed("table -", fenced(outline)).lines()[1..] == ["1,dart,,Fence," + row]
  })
}

test "an obstacle that isn't open is solid" with scenarios {
  with_tool(() => {
    expect printed("table -", fenced(perimeter, is_open: false, name: "Perimeter")).lines()[1..]
      == ["1,dart,,Perimeter,inside,300,0.0,0,0.0,0.0,0.0,0.0"]
  })
}

test "a stand's clearance counts on both its sides, and nowhere else" with scenarios {
  with_tool(() => {
    airport = in_a_row([dart, jet], [(0, none), (6500, 600), (13100, none), (19600, none)])
    expect printed("table -", airport) == table_header + """
      1,jet,2,jet,too_close,600,500.0,250000,3000.0,-5000.0,3500.0,-5000.0
      2,jet,3,jet,allowed,600,600.0,360000,9500.0,-5000.0,10100.0,-5000.0
      3,jet,4,jet,allowed,500,500.0,250000,16100.0,-5000.0,16600.0,-5000.0

      """
  })
}

test "the larger of two stands' clearances counts" with scenarios {
  with_tool(() => {
    airport = in_a_row([jet], [(0, 600), (6700, 800), (13400, 700), (20100, 600)])
    expect printed("table -", airport) == table_header + """
      1,jet,2,jet,too_close,800,700.0,490000,3000.0,-5000.0,3700.0,-5000.0
      2,jet,3,jet,too_close,800,700.0,490000,9700.0,-5000.0,10400.0,-5000.0
      3,jet,4,jet,allowed,700,700.0,490000,16400.0,-5000.0,17100.0,-5000.0

      """
  })
}

test "a stand's clearance makes distant pairings nearby" with scenarios {
  with_tool(() => {
    airport =
      in_a_row([dart], [(0, none), (6500, 5000), (13999, none), (21499, 5000), (28999, none)])
    expect printed("table -", airport) == table_header + """
      1,dart,2,dart,too_close,5000,4500.0,20250000,1000.0,-2000.0,5500.0,-2000.0
      2,dart,3,dart,allowed,5000,5499.0,30239001,7500.0,-2000.0,12999.0,-2000.0

      """
  })
}
