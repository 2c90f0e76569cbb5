// The register that a first visit shows, for the refurbishment of a library.
import ./register { Register }
import ./risk { Precaution, Risk }

pub fn example() -> Register {
  Register {
    cause_chances: Map.of([("Wet winter", 300), ("Supplier fails", 150)], it => it),
    risks: [
      Risk {
        id: 1,
        name: "Basement floods",
        chance: 600,
        cost: 180,
        cause: "Wet winter",
        precaution: Precaution {
          name: "Temporary drains",
          price: 14,
          chance_after: 150,
          is_taken: true,
        },
      },
      Risk {
        id: 2,
        name: "Roof work slips",
        chance: 800,
        cost: 90,
        cause: "Wet winter",
        precaution: Precaution { name: "Scaffold canopy", price: 25, chance_after: 100 },
      },
      Risk { id: 3, name: "Crane stands idle", chance: 500, cost: 37, cause: "Wet winter" },
      Risk {
        id: 4,
        name: "Glazing is reordered",
        chance: 900,
        cost: 220,
        cause: "Supplier fails",
        precaution: Precaution { name: "Performance bond", price: 18, cost_after: 60 },
      },
      Risk {
        id: 5,
        name: "Opening is delayed",
        chance: 700,
        cost: 110,
        cause: "Supplier fails",
        precaution: Precaution { name: "Standby supplier", price: 12, chance_after: 200 },
      },
      Risk {
        id: 6,
        name: "Asbestos is found",
        chance: 250,
        cost: 140,
        precaution: Precaution { name: "Early survey", price: 8, cost_after: 65, is_taken: true },
      },
      Risk {
        id: 7,
        name: "Late design changes",
        chance: 550,
        cost: 48,
        precaution: Precaution { name: "Design freeze", price: 6, chance_after: 250 },
      },
      Risk { id: 8, name: "Wiring fails inspection", chance: 450, cost: 23 },
      Risk {
        id: 9,
        name: "Fire on site",
        chance: 20,
        cost: 400,
        precaution: Precaution { name: "Site insurance", price: 15, cost_after: 25 },
      },
    ],
  }
}

// It's still the example whichever precautions are taken or decided.
pub fn is_example(register: Register) -> Bool {
  register.cause_chances == example().cause_chances
    and register.risks.map(it => it.taking(false).marked(false))
      == example().risks.map(it => it.taking(false))
}
