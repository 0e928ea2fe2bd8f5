// The made-up gear and pantries that sample.stet loads.
import ../share/gear { Line, Model, Recovery }
import ./state { Pantry }

pub const freezer_slots = 14

// `prefix` is both the model's id and the start of its pieces' tags.
pub data Entry { prefix: Text, count: Int, model: Model }

pub fn catalog() -> List<Entry> { coolers() + ice_packs() + freezers() }

fn coolers() -> List<Entry> {
  recovery = Recovery { wash_hours: 2, dry_hours: 4, chill_hours: 0, freezer_slots: 0 }
  tote = Model {
    name: "Soft tote",
    kind: :cooler,
    description: "Folds flat and rides on a car seat. Good for home deliveries.",
    liters: 25,
    cold_hours: 6,
    recovery: Recovery { ..recovery, dry_hours: 8 },
    ice: Line { model_id: "GP", quantity: 1 },
  }

  chest = Model {
    name: "Chest cooler",
    kind: :cooler,
    description: "The everyday one. Holds about ten gallon jugs of milk.",
    liters: 50,
    cold_hours: 12,
    recovery,
    ice: Line { model_id: "GP", quantity: 2 },
  }

  wheeled = Model {
    name: "Wheeled cooler",
    kind: :cooler,
    description: "Thick walls and a drain plug. It takes two people to lift when full.",
    liters: 100,
    cold_hours: 24,
    recovery: Recovery { ..recovery, wash_hours: 3, dry_hours: 6 },
    ice: Line { model_id: "EP", quantity: 2 },
  }

  [entry("ST", 4, tote), entry("CC", 6, chest), entry("WC", 3, wheeled)]
}

fn ice_packs() -> List<Entry> {
  recovery = Recovery { wash_hours: 2, dry_hours: 1, chill_hours: 18, freezer_slots: 1 }
  gel = Model {
    name: "Gel pack",
    kind: :ice_pack,
    description: "Soft packs in a mesh bag, for tucking round dairy and produce.",
    liters: 25,
    cold_hours: 8,
    recovery,
  }

  brick = Model {
    name: "Ice brick",
    kind: :ice_pack,
    description: "A hard shell that stacks. Lasts a long day outdoors.",
    liters: 30,
    cold_hours: 12,
    recovery: Recovery { ..recovery, chill_hours: 24 },
  }

  plate = Model {
    name: "Eutectic plate",
    kind: :ice_pack,
    description: "Cold enough to keep meat frozen. Handle it with gloves.",
    liters: 50,
    cold_hours: 24,
    recovery: Recovery { ..recovery, chill_hours: 48, freezer_slots: 2 },
  }

  [entry("GP", 12, gel), entry("IB", 4, brick), entry("EP", 6, plate)]
}

fn freezers() -> List<Entry> {
  recovery = Recovery { wash_hours: 3, dry_hours: 6, chill_hours: 2, freezer_slots: 0 }
  small = Model {
    name: "Car freezer",
    kind: :freezer,
    description: "Runs from a 12 V socket or a wall. The hours are on its battery.",
    liters: 45,
    cold_hours: 14,
    recovery,
  }

  large = Model {
    name: "Van freezer",
    kind: :freezer,
    description: "Needs a van and a ramp. The hours are on its battery.",
    liters: 110,
    cold_hours: 30,
    recovery: Recovery { ..recovery, chill_hours: 3 },
  }

  [entry("CF", 2, small), entry("VF", 1, large)]
}

fn entry(prefix: Str, count: Int, model: Model) -> Entry { Entry { prefix, count, model } }

// Each has its id.
pub const pantries: List<(Text, Pantry)> = [
  ("brigid", Pantry { name: "St. Brigid's Table", contact: "Maureen Doyle, 555-0142" }),
  ("eastside", Pantry { name: "Eastside Community Pantry", contact: "Andre Wilson, 555-0117" }),
  ("harbor", Pantry { name: "Harbor Street Mission", contact: "Linh Tran, 555-0168" }),
  ("lincoln", Pantry { name: "Lincoln School Market", contact: "Priya Raman, 555-0133" }),
  ("valle", Pantry { name: "Despensa del Valle", contact: "Marisol Ortega, 555-0190" }),
]
