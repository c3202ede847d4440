// A design as earlier versions saved it and put it in links. The first had its lengths in
// micrometers, and both had only middle leaves. Those links are still out there, so none of this
// may change.
import json { Json }
import ./design as current { Design, Diner, Ends, Halves, Kind, Support, Top, Wood }
import ./units { cm, kg, micrometer }

type TopLength = Int where 600_000 <= it <= 4_000_000
type TopWidth = Int where 600_000 <= it <= 2_000_000
type Thickness = Int where 10_000 <= it <= 100_000
type FrameWeight = Int where 0 <= it <= 100_000
type LeafCount = Int where 0 <= it <= 6
type LeafWidth = Int where 100_000 <= it <= 1_000_000
type Offset = Int where 0 <= it <= 2_000_000
type PostSize = Int where 20_000 <= it <= 400_000
type BaseSize = Int where 50_000 <= it <= 1_500_000
type ElbowWidth = Int where 450_000 <= it <= 900_000
type KneeWidth = Int where 300_000 <= it <= 700_000
type KneeDepth = Int where 200_000 <= it <= 600_000
type Lean = Int where 5_000 <= it <= 150_000

data TopV1 { ends: Ends = :square, length: TopLength, width: TopWidth }
  where ends == :square or width <= length

data SupportV1 {
  kind: Kind,
  x: Offset = 0,
  y: Offset = 0,
  along: Halves = :both,
  across: Halves = :both,
  travels: Bool = false,
  size: PostSize = 70_000,
  base_length: BaseSize = 600_000,
  base_width: BaseSize = 600_000,
}

data DinerV1 {
  elbow_width: ElbowWidth = 600_000,
  knee_width: KneeWidth = 450_000,
  knee_depth: KneeDepth = 350_000,
  lean: Lean = 40_000,
}

pub type DesignV1 {
  title: Text = "",
  top: TopV1,
  wood: Wood = :oak,
  thickness: Thickness = 30_000,
  frame_weight: FrameWeight = 8_000,
  leaves: LeafCount = 0,
  leaf_width: LeafWidth = 500_000,
  supports: List<SupportV1>,
  diner: DinerV1 = DinerV1 {},
} where 1 <= supports.size <= 6

pub DesignV1 is Json

pub fn DesignV1.upgraded(self) -> DesignV2 {
  DesignV2 {
    title: @title,
    top: Top { ends: @top.ends, length: @top.length * micrometer, width: @top.width * micrometer },
    wood: @wood,
    thickness: @thickness * micrometer,
    frame_weight: @frame_weight,
    leaves: @leaves,
    leaf_width: @leaf_width * micrometer,
    supports: @supports.map(support => support.upgraded()),
    diner: Diner {
      elbow_width: @diner.elbow_width * micrometer,
      knee_width: @diner.knee_width * micrometer,
      knee_depth: @diner.knee_depth * micrometer,
      lean: @diner.lean,
    },
  }
}

fn SupportV1.upgraded(self) -> Support {
  Support {
    kind: @kind,
    x: @x * micrometer,
    y: @y * micrometer,
    along: @along,
    across: @across,
    travels: @travels,
    size: @size * micrometer,
    base_length: @base_length * micrometer,
    base_width: @base_width * micrometer,
  }
}

pub type DesignV2 {
  title: Text = "",
  top: Top,
  wood: Wood = :oak,
  thickness: current.Thickness = 3 * cm,
  frame_weight: current.FrameWeight = 8 * kg,
  leaves: current.LeafCount = 0,
  leaf_width: current.LeafWidth = 50 * cm,
  supports: List<Support>,
  diner: Diner = Diner {},
} where 1 <= supports.size <= 6

pub DesignV2 is Json {
  version = 2
  fn upgrade(take old: DesignV1) -> DesignV2 { old.upgraded() }
}

pub fn DesignV2.upgraded(self) -> Design {
  Design {
    title: @title,
    top: @top,
    wood: @wood,
    thickness: @thickness,
    frame_weight: @frame_weight,
    leaves: :middle(@leaves),
    leaf_width: @leaf_width,
    supports: @supports,
    diner: @diner,
  }
}
