// Tables to start from, each built in a different way.
import ./design { Design, Diner, Support, Top }
import ./units { cm }

pub table Example | label: Str {
  round_pedestal  | "Round pedestal"
  farmhouse       | "Farmhouse"
  fixed_frame     | "Fixed frame"
  trestle         | "Trestle"
  twin_pedestal   | "Twin pedestal"
  banquet         | "Five-leg banquet"
  company_boards  | "Company boards"
}

pub fn Example.design(self) -> Design {
  match self {
    :round_pedestal => Design {
      top: Top { ends: :round, length: 120 * cm, width: 120 * cm },
      leaves: :middle(2),
      leaf_width: 45 * cm,
      supports: [Support { kind: :pedestal, size: 20 * cm }],
    }
    :farmhouse => Design {
      top: Top { length: 180 * cm, width: 90 * cm },
      wood: :pine,
      leaves: :middle(2),
      leaf_width: 60 * cm,
      supports: [Support { kind: :leg, x: 80 * cm, y: 35 * cm, size: 8 * cm, travels: true }],
    }
    :fixed_frame => Design {
      top: Top { length: 140 * cm, width: 90 * cm },
      wood: :maple,
      leaves: :middle(3),
      leaf_width: 40 * cm,
      supports: [Support { kind: :leg, x: 60 * cm, y: 36 * cm, size: 6 * cm }],
    }
    :trestle => Design {
      top: Top { length: 200 * cm, width: 86 * cm },
      wood: :walnut,
      thickness: 4 * cm,
      leaves: :middle(2),
      supports: [traveling_pedestals(x: 55 * cm, base_length: 10 * cm, base_width: 64 * cm)],
    }
    :twin_pedestal => Design {
      top: Top { ends: :round, length: 190 * cm, width: 110 * cm },
      wood: :cherry,
      leaves: :middle(3),
      supports: [traveling_pedestals(x: 40 * cm, base_length: 56 * cm, base_width: 56 * cm)],
    }
    :banquet => Design {
      top: Top { ends: :round, length: 130 * cm, width: 130 * cm },
      wood: :walnut,
      leaves: :middle(4),
      supports: [
        Support { kind: :leg, x: 34 * cm, y: 38 * cm, travels: true },
        Support { kind: :leg },
      ],
    }
    :company_boards => Design {
      top: Top { length: 180 * cm, width: 90 * cm },
      leaves: :ends(1, 1),
      supports: [
        Support {
          kind: :pedestal,
          x: 50 * cm,
          size: 14 * cm,
          base_length: 10 * cm,
          base_width: 70 * cm,
        },
      ],
    }
  }
}

// An example replaces the table, but not the shop's idea of how much room a person needs.
pub fn Example.design_for(self, diner: Diner) -> Design { Design { ..@design(), diner } }

fn traveling_pedestals(x: Int, base_length: Int, base_width: Int) -> Support {
  Support { kind: :pedestal, x, travels: true, size: 14 * cm, base_length, base_width }
}
