// The rooms of the house, in the order that they're played. Ledges and spills are on multiples of
// 10, so that they line up with the cells in which foam rests.
import ./room { Furniture, FurnitureKind, Ledge, Mooring, Radiator, Room, Spill, floor_y }
import ./vector { Vector }

pub table Level | title: Str    | idea: Str {
  bedroom       | "The Bedroom" | "Rub up a charge, and climb the balloons."
  landing       | "The Landing" | "The rug is covered in foam. Somebody should sweep it."
  nursery       | "The Nursery" | "Catch the draft, and hope that the charge lasts."
  laundry       | "The Laundry" | "Warm air rises. Mind where the pile lands."
  study         | "The Study"   | "There's foam on every shelf, and carpet on the cat tree."
  attic         | "The Attic"   | "A round cat bounces higher than a thin one jumps."
}

pub fn Level.number(self) -> Int { Int(self) + 1 }
pub fn Level.next(self) -> Level? { Level.all.get(Int(self) + 1) }

pub fn Level.room(self) -> Room {
  match self {
    :bedroom => bedroom()
    :landing => landing()
    :nursery => nursery()
    :laundry => laundry()
    :study => study()
    :attic => attic()
  }
}

fn bedroom() -> Room {
  Room {
    start: Vector(300.0, floor_y),
    wardrobe: Ledge { left: 1030.0, right: 1250.0, top: 250.0 },
    furniture: [piece(:boxes, 620.0, 740.0, 550.0)],
    rugs: [Ledge { left: 190.0, right: 590.0 }],
    radiators: [radiator(70.0)],
    moorings: [balloon(680.0, 340.0), balloon(890.0, 260.0)],
    spills: [heap(4, 600.0), heap(16, 800.0), heap(4, 930.0)],
  }
}

fn landing() -> Room {
  Room {
    start: Vector(620.0, floor_y),
    wardrobe: Ledge { left: 30.0, right: 250.0, top: 220.0 },
    furniture: [piece(:boxes, 340.0, 470.0, 570.0)],
    rugs: [Ledge { left: 660.0, right: 1080.0 }],
    radiators: [radiator(1220.0)],
    moorings: [balloon(790.0, 410.0), balloon(590.0, 320.0), balloon(390.0, 240.0)],
    spills: [heap(9, 720.0), heap(16, 820.0), heap(4, 890.0), heap(9, 950.0), heap(9, 1030.0)],
  }
}

fn nursery() -> Room {
  ferry = Mooring { home: Vector(400.0, 250.0), drift: Vector(530.0, -20.0), period: 8.0 }
  Room {
    start: Vector(480.0, floor_y),
    wardrobe: Ledge { left: 1040.0, right: 1260.0, top: 220.0 },
    furniture: [piece(:dresser, 130.0, 290.0, 540.0), piece(:shelf, 600.0, 760.0, 480.0)],
    rugs: [Ledge { left: 310.0, right: 690.0 }],
    radiators: [radiator(920.0)],
    moorings: [balloon(210.0, 330.0), ferry],
    spills: [heap(9, 680.0, top: 480.0), heap(9, 50.0), heap(4, 790.0)],
  }
}

fn laundry() -> Room {
  lift = Mooring { home: Vector(690.0, 420.0), drift: Vector(0.0, -270.0), period: 7.0 }
  Room {
    start: Vector(950.0, floor_y),
    wardrobe: Ledge { left: 30.0, right: 250.0, top: 190.0 },
    furniture: [piece(:boxes, 1130.0, 1250.0, 550.0)],
    rugs: [Ledge { left: 340.0, right: 600.0 }, Ledge { left: 780.0, right: 1040.0 }],
    radiators: [radiator(690.0)],
    moorings: [lift, balloon(410.0, 190.0)],
    spills: [heap(25, 1080.0), heap(25, 310.0), heap(9, 1190.0, top: 550.0)],
  }
}

fn study() -> Room {
  perch = Ledge { left: 560.0, right: 740.0, top: 370.0 }
  Room {
    start: Vector(300.0, floor_y),
    wardrobe: Ledge { left: 1060.0, right: 1270.0, top: 170.0 },
    furniture: [
      piece(:shelf, 330.0, 490.0, 180.0),
      Furniture { kind: :cat_tree, ledge: perch },
      piece(:shelf, 840.0, 1010.0, 350.0),
    ],
    rugs: [Ledge { left: 60.0, right: 420.0 }, perch],
    radiators: [radiator(900.0)],
    moorings: [balloon(200.0, 410.0), balloon(400.0, 320.0), balloon(890.0, 180.0)],
    spills: [heap(16, 410.0, top: 180.0), heap(36, 920.0, top: 350.0), heap(4, 500.0)],
  }
}

fn attic() -> Room {
  Room {
    start: Vector(700.0, floor_y),
    wardrobe: Ledge { left: 1060.0, right: 1270.0, top: 170.0 },
    furniture: [piece(:shelf, 0.0, 470.0, 440.0), piece(:boxes, 170.0, 300.0, 600.0)],
    rugs: [Ledge { left: 560.0, right: 900.0 }, Ledge { left: 220.0, right: 460.0, top: 440.0 }],
    radiators: [radiator(50.0, top: 440.0), radiator(1000.0)],
    moorings: [balloon(500.0, 220.0), balloon(710.0, 180.0), balloon(920.0, 170.0)],
    spills: [heap(25, 230.0, top: 600.0), heap(25, 420.0), heap(9, 520.0), heap(4, 330.0)],
  }
}

fn piece(kind: FurnitureKind, left: F64, right: F64, top: F64) -> Furniture {
  Furniture { kind, ledge: Ledge { left, right, top } }
}

fn radiator(x: F64, top: F64 = floor_y) -> Radiator { Radiator { foot: Vector(x, top) } }
fn balloon(x: F64, y: F64) -> Mooring { Mooring { home: Vector(x, y) } }

fn heap(pieces: Size, x: F64, top: F64 = floor_y) -> Spill {
  Spill { foot: Vector(x, top), pieces }
}
