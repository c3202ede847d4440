// A design as earlier versions saved it and put it in links. The first had its lengths in
// micrometers, and the next two in tenths of one. Only the third had end leaves. Those links are
// still out there, so none of this may change.
import json { Json }
import ./design { Design, Diner, Ends, Halves, Kind, Leaves, Support, Top, Wood }
import ./units { tenth_micrometer }

type TopLength = Int where 600_000 <= it <= 4_000_000
type TopWidth = Int where 600_000 <= it <= 2_000_000
type Thickness = Int where 10_000 <= it <= 100_000
type FrameWeight = Int where 0 <= it <= 100_000
type LeafCount = Int where 0 <= it <= 6
type LeafWidth = Int where 100_000 <= it <= 1_000_000
type Offset = Int where 0 <= it <= 2_000_000
type PostSize = Int where 20_000 <= it <= 400_000
type BaseSize = Int where 50_000 <= it <= 1_500_000
type ElbowWidth = Int where 450_000 <= it <= 900_000
type KneeWidth = Int where 300_000 <= it <= 700_000
type KneeDepth = Int where 200_000 <= it <= 600_000
type Lean = Int where 5_000 <= it <= 150_000

data TopV1 { ends: Ends = :square, length: TopLength, width: TopWidth }
  where ends == :square or width <= length

data SupportV1 {
  kind: Kind,
  x: Offset = 0,
  y: Offset = 0,
  along: Halves = :both,
  across: Halves = :both,
  travels: Bool = false,
  size: PostSize = 70_000,
  base_length: BaseSize = 600_000,
  base_width: BaseSize = 600_000,
}

data DinerV1 {
  elbow_width: ElbowWidth = 600_000,
  knee_width: KneeWidth = 450_000,
  knee_depth: KneeDepth = 350_000,
  lean: Lean = 40_000,
}

pub type DesignV1 {
  title: Text = "",
  top: TopV1,
  wood: Wood = :oak,
  thickness: Thickness = 30_000,
  frame_weight: FrameWeight = 8_000,
  leaves: LeafCount = 0,
  leaf_width: LeafWidth = 500_000,
  supports: List<SupportV1>,
  diner: DinerV1 = DinerV1 {},
} where 1 <= supports.size <= 6

pub DesignV1 is Json

pub fn DesignV1.upgraded(self) -> DesignV2 {
  DesignV2 {
    title: @title,
    top: TopV2 { ends: @top.ends, length: @top.length * 10, width: @top.width * 10 },
    wood: @wood,
    thickness: @thickness * 10,
    frame_weight: @frame_weight,
    leaves: @leaves,
    leaf_width: @leaf_width * 10,
    supports: @supports.map(support => support.upgraded()),
    diner: DinerV2 {
      elbow_width: @diner.elbow_width * 10,
      knee_width: @diner.knee_width * 10,
      knee_depth: @diner.knee_depth * 10,
      lean: @diner.lean,
    },
  }
}

fn SupportV1.upgraded(self) -> SupportV2 {
  SupportV2 {
    kind: @kind,
    x: @x * 10,
    y: @y * 10,
    along: @along,
    across: @across,
    travels: @travels,
    size: @size * 10,
    base_length: @base_length * 10,
    base_width: @base_width * 10,
  }
}

type TopLengthV2 = Int where 6_000_000 <= it <= 40_000_000
type TopWidthV2 = Int where 6_000_000 <= it <= 20_000_000
type ThicknessV2 = Int where 100_000 <= it <= 1_000_000
type LeafWidthV2 = Int where 1_000_000 <= it <= 10_000_000
type OffsetV2 = Int where 0 <= it <= 20_000_000
type PostSizeV2 = Int where 200_000 <= it <= 4_000_000
type BaseSizeV2 = Int where 500_000 <= it <= 15_000_000
type ElbowWidthV2 = Int where 4_500_000 <= it <= 9_000_000
type KneeWidthV2 = Int where 3_000_000 <= it <= 7_000_000
type KneeDepthV2 = Int where 2_000_000 <= it <= 6_000_000

data TopV2 { ends: Ends = :square, length: TopLengthV2, width: TopWidthV2 }
  where ends == :square or width <= length

data SupportV2 {
  kind: Kind,
  x: OffsetV2 = 0,
  y: OffsetV2 = 0,
  along: Halves = :both,
  across: Halves = :both,
  travels: Bool = false,
  size: PostSizeV2 = 700_000,
  base_length: BaseSizeV2 = 6_000_000,
  base_width: BaseSizeV2 = 6_000_000,
}

data DinerV2 {
  elbow_width: ElbowWidthV2 = 6_000_000,
  knee_width: KneeWidthV2 = 4_500_000,
  knee_depth: KneeDepthV2 = 3_500_000,
  lean: Lean = 40_000,
}

pub type DesignV2 {
  title: Text = "",
  top: TopV2,
  wood: Wood = :oak,
  thickness: ThicknessV2 = 300_000,
  frame_weight: FrameWeight = 8_000,
  leaves: LeafCount = 0,
  leaf_width: LeafWidthV2 = 5_000_000,
  supports: List<SupportV2>,
  diner: DinerV2 = DinerV2 {},
} where 1 <= supports.size <= 6

pub DesignV2 is Json {
  version = 2
  fn upgrade(take old: DesignV1) -> DesignV2 { old.upgraded() }
}

pub fn DesignV2.upgraded(self) -> DesignV3 {
  DesignV3 {
    title: @title,
    top: @top,
    wood: @wood,
    thickness: @thickness,
    frame_weight: @frame_weight,
    leaves: :middle(@leaves),
    leaf_width: @leaf_width,
    supports: @supports,
    diner: @diner,
  }
}

pub type DesignV3 {
  title: Text = "",
  top: TopV2,
  wood: Wood = :oak,
  thickness: ThicknessV2 = 300_000,
  frame_weight: FrameWeight = 8_000,
  leaves: Leaves = :middle(0),
  leaf_width: LeafWidthV2 = 5_000_000,
  supports: List<SupportV2>,
  diner: DinerV2 = DinerV2 {},
} where 1 <= supports.size <= 6 and (leaves is :middle(_) or top.ends == :square)

pub DesignV3 is Json {
  version = 3
  fn upgrade(take old: DesignV2) -> DesignV3 { old.upgraded() }
}

pub fn DesignV3.upgraded(self) -> Design {
  Design {
    title: @title,
    top: Top {
      ends: @top.ends,
      length: @top.length * tenth_micrometer,
      width: @top.width * tenth_micrometer,
    },
    wood: @wood,
    thickness: @thickness * tenth_micrometer,
    frame_weight: @frame_weight,
    leaves: @leaves,
    leaf_width: @leaf_width * tenth_micrometer,
    supports: @supports.map(support => support.upgraded()),
    diner: Diner {
      elbow_width: @diner.elbow_width * tenth_micrometer,
      knee_width: @diner.knee_width * tenth_micrometer,
      knee_depth: @diner.knee_depth * tenth_micrometer,
      lean: @diner.lean,
    },
  }
}

fn SupportV2.upgraded(self) -> Support {
  Support {
    kind: @kind,
    x: @x * tenth_micrometer,
    y: @y * tenth_micrometer,
    along: @along,
    across: @across,
    travels: @travels,
    size: @size * tenth_micrometer,
    base_length: @base_length * tenth_micrometer,
    base_width: @base_width * tenth_micrometer,
  }
}
