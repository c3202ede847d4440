// What the maker has drawn. Everything else on the page is worked out from a Design.
import json { Json }
import ./geometry { Point }
import ./limits
import ./old_design { DesignV3 }
import ./units { cm, kg }

pub const max_leaves = 6
pub const max_end_leaves = 3
pub const max_supports = 6

pub type TopLength = Int where limits.top_length.least <= it <= limits.top_length.most
pub type TopWidth = Int where limits.top_width.least <= it <= limits.top_width.most
pub type Thickness = Int where limits.thickness.least <= it <= limits.thickness.most
pub type FrameWeight = Int where limits.frame_weight.least <= it <= limits.frame_weight.most
pub type LeafCount = Int where 0 <= it <= max_leaves
pub type EndCount = Int where 0 <= it <= max_end_leaves
pub type LeafWidth = Int where limits.leaf_width.least <= it <= limits.leaf_width.most
pub type Offset = Int where limits.offset.least <= it <= limits.offset.most
pub type PostSize = Int where limits.post_size.least <= it <= limits.post_size.most
pub type BaseSize = Int where limits.base_size.least <= it <= limits.base_size.most
pub type ElbowWidth = Int where limits.elbow_width.least <= it <= limits.elbow_width.most
pub type KneeWidth = Int where limits.knee_width.least <= it <= limits.knee_width.most
pub type KneeDepth = Int where limits.knee_depth.least <= it <= limits.knee_depth.most
pub type Lean = Int where limits.lean.least <= it <= limits.lean.most

// Each wood's density is in kilograms per cubic meter.
pub table Wood | label: Str | density: Int {
  oak          | "Oak"      | 750
  walnut       | "Walnut"   | 610
  cherry       | "Cherry"   | 560
  maple        | "Maple"    | 700
  pine         | "Pine"     | 420
}

// A round end is a half circle, so a top that's as long as it is wide is a whole one.
pub type Ends = square | round

// The top with no leaves in it.
pub data Top { ends: Ends = :square, length: TopLength, width: TopWidth }
  where ends == :square or width <= length

// All the leaves that a table takes, and where they go.
pub type Leaves = middle(LeafCount) | ends(left: EndCount, right: EndCount)

// One way of putting in some of a table's leaves, from none to all.
pub type Way = Leaves

pub fn Leaves.count(self) -> LeafCount {
  claim if self is :middle(count) { result == count }
  claim if self is :ends(left, right) { result == left + right }

  match self {
    :middle(count) => count
    :ends(left, right) => left + right
  }
}

pub fn Leaves.are_at_ends(self) -> Bool { self is :ends(_, _) }

// How many of them the top parts for.
pub fn Leaves.in_middle(self) -> LeafCount {
  claim result == if self is :ends(_, _) { 0 } else { @count() }

  if self is :middle(count) { count } else { 0 }
}

pub fn Leaves.on_right(self) -> Int {
  if self is :ends(_, right) { right } else { 0 }
}

// Every way of putting in this many of the leaves, starting with the most on the right.
pub fn Leaves.ways(self, count: LeafCount) -> List<Way> {
  claim every way: Way { result.has(way) == (@allows(way) and way.count() == count) }

  match self {
    :middle(most) => if count <= most { [:middle(count)] } else { [] }
    :ends(most_left, most_right) => {
      var ways = List<Way>()
      for left in 0..=most_left {
        if 0 <= count - left <= most_right { ways.push(:ends(left, count - left)) }
      }

      ways
    }
  }
}

// Whether a table that takes these leaves can be set up in that way.
pub spec fn Leaves.allows(self, way: Way) -> Bool {
  match (self, way) {
    (:middle(most), :middle(count)) => count <= most
    (:ends(most_left, most_right), :ends(left, right)) => left <= most_left and right <= most_right
    else => false
  }
}

pub type Kind = leg | pedestal

// A leg or a pedestal, together with its mirror images. Its place is measured on the closed table.
pub data Support {
  kind: Kind,
  x: Offset = 0,
  y: Offset = 0,
  along: Halves = :both,
  across: Halves = :both,
  travels: Bool = false,
  size: PostSize = 7 * cm,
  base_length: BaseSize = 60 * cm,
  base_width: BaseSize = 60 * cm,
}

// The halves of the table that a support stands in. The first is the left one, or the back one.
pub type Halves = both | first | second

// How much room each person needs, and how hard they may lean on the edge.
pub data Diner {
  elbow_width: ElbowWidth = 60 * cm,
  knee_width: KneeWidth = 45 * cm,
  knee_depth: KneeDepth = 35 * cm,
  lean: Lean = 40 * kg,
}

pub data Design {
  title: Text = "",
  top: Top,
  wood: Wood = :oak,
  thickness: Thickness = 3 * cm,
  frame_weight: FrameWeight = 8 * kg,
  leaves: Leaves = :middle(0),
  leaf_width: LeafWidth = 50 * cm,
  supports: List<Support>,
  diner: Diner = Diner {},
} where 1 <= supports.size <= max_supports and (leaves is :middle(_) or top.ends == :square)

// A link outlasts a release just as a save does, so it carries the version too.
pub Design is Json {
  is_saved = true
  version = 4
  fn upgrade(take old: DesignV3) -> Design { old.upgraded() }
}

fn Halves.offsets(self, offset: Int) -> List<Int> {
  match self {
    :both => if offset == 0 { [0] } else { [-offset, offset] }
    :first => [-offset]
    :second => [offset]
  }
}

// A post on the joint belongs to neither end, and with end leaves the ends don't move.
pub fn Support.travels_with(self, leaves: Leaves) -> Bool {
  @travels and @x > 0 and leaves is :middle(_)
}

// Where each of the support's posts stands while the table is closed.
pub fn Support.places(self) -> List<Point> {
  claim every place: Point { result.has(place) == @stands_at(place.x, place.y) }

  @along.offsets(@x).flat_map(x => @across.offsets(@y).map(y => Point { x, y }))
}

pub spec fn Support.stands_at(self, x: Int, y: Int) -> Bool {
  (x == -@x and @along != :second or x == @x and @along != :first)
    and (y == -@y and @across != :second or y == @y and @across != :first)
}
