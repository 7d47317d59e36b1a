// The airports and aircraft types that several files of tests use.
import ./airport_json { body, in_a_row }

// A small airport whose distances can be worked out by hand. Its aircraft are darts that are 20, 40
// and 60 m across. Stands 1 and 2 are 50 m apart, and the wall is 25 m east of stand 2.
pub const text = `
  {
    "aircraft": [
      {"name": "large", "clearance": 750, "outline": [[0, 0], [3000, -3000], [-3000, -3000]]},
      {"name": "small", "clearance": 300, "outline": [[0, 0], [1000, -3000], [-1000, -3000]]},
      {"name": "medium", "clearance": 450, "outline": [[0, 0], [2000, -3000], [-2000, -3000]]}
    ],
    "stands": [
      {"name": "1", "stop": [0, 0], "heading": {"cos": "1", "sin": "0"}},
      {"name": "2", "stop": [5000, 0], "heading": {"cos": "1", "sin": "0"}},
      {"name": "remote", "stop": [-90000, 0], "heading": {"cos": "4/5", "sin": "3/5"}}
    ],
    "obstacles": [{"name": "wall", "clearance": 100, "outline": [[7500, 0], [7500, -9000]]}]
  }
  `

pub const dart = body("dart", 300, [(0, 0), (1000, -2000), (-1000, -2000)])
pub const jet = body("jet", 500, [(0, 0), (3000, -5000), (-3000, -5000)])

// Its name has to be quoted.
pub const big_jet = jet.replace("jet", "big jet")

// Stands 2 and 4 have a clearance of their own.
pub const unguided_stands = in_a_row(
  [dart, jet],
  [(0, none), (6550, 600), (13200, none), (20000, 600)],
  [body("Mast", 200, [(23550, -5000)])],
)

// An airport of one stand and one obstacle.
pub fn fenced(
  corners: [(i32, i32)],
  is_open: Bool = true,
  name: Str = "Fence",
  aircraft: [Text] = [dart],
) -> Text {
  in_a_row(aircraft, [(0, none)], [body(name, 100, corners, is_open)])
}

// It goes all around that airport's stand, and ends with its first corner.
pub const perimeter: List<(i32, i32)> = [
  (-9000, -9000),
  (9000, -9000),
  (9000, 9000),
  (-9000, 9000),
  (-9000, -9000),
]
