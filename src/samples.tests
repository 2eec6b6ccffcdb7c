// Railways for the tests to share.
import ./old_module { Mileage }
import ./railway { Join, Place, Railway, Section }

pub const riverside = 0
pub const cutting = 1
pub const deviation = 2
pub const quarry = 3

pub fn mileage(miles: Int, chains: Int) -> Mileage { miles * 1760 + chains * 22 }

pub fn place(section: Size, miles: Int, chains: Int) -> Place {
  Place { section, mileage: mileage(miles, chains) }
}

// A main line with a gap of 6 chains and a repeat of 20, and a branch that counts from zero.
pub fn valley() -> Railway {
  var railway = Railway(Section { name: "Riverside", start: 0, end: mileage(3, 40), join: none })
  railway.add(Section {
    name: "Cutting",
    start: mileage(3, 46),
    end: mileage(5, 20),
    join: Join { kind: :numbering_break, at: place(riverside, 3, 40) },
    note: "curve eased",
  })

  railway.add(Section {
    name: "Deviation",
    start: mileage(5, 0),
    end: mileage(8, 0),
    join: Join { kind: :numbering_break, at: place(cutting, 5, 20) },
  })

  railway.add(Section {
    name: "Quarry",
    start: 0,
    end: mileage(1, 30),
    join: Join { kind: :junction, at: place(cutting, 4, 10) },
  })

  railway
}
