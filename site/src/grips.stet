// The rings on the screen's plan, and what a press, a drag or an arrow key does with them.
import browser
import page
import ./dragging { Grip, nearest_post, nudged }
import ./edits
import ./geometry { Point, nearest }
import ./label_room { line_offset, text_size_in }
import ./layout { Post }
import ./sketching { in_cm, leaf_runs }
import ./studio
import ./units { cm }
import ./wording

// The pointer that began the latest drag, where in the window it did so, and what it took hold of.
data Press { pointer: Int = 0, x: F64 = 0.0, y: F64 = 0.0, grip: Grip? = none }

var press = Press {}

pub view Grips() {
  <SizeGrips/>

  // Each set has its own grips, so that the focus can't pass to another as posts join and part.
  for support in 0..studio.design.supports.size {
    posts = studio.shown.seating.layout.posts.filter(post => post.support == support)
    for i, post in posts key i { <PostGrip post={post}/> }
  }
}

view SizeGrips() {
  outline = studio.shown.seating.layout.outline
  way = studio.shown.way

  <SizeGrip grip={:length} x={in_cm(outline.length) / 2.0} y={-line_offset(outline.width)}/>
  <SizeGrip grip={:width} x={-line_offset(outline.length)} y={in_cm(outline.width) / 2.0}/>
  for run in leaf_runs(studio.design, way) key run.side {
    <SizeGrip
      grip={:leaf(way.count(), run.side)}
      x={in_cm(if run.side < 0 { run.left } else { run.right })}
      y={line_offset(outline.width)}
    />
  }
}

view SizeGrip(grip: Grip, x: F64, y: F64) {
  turn = if grip == :width { 90 } else { 0 }

  <g
    class="grip size"
    class.across={grip == :width}
    transform="translate({x} {y}) rotate({turn}) scale({text_size_in(studio.frame) / 10.0})"
    on.pointerdown={grab(grip, event)}
  >
    <circle r="8"/>
    <path d="M-2 -2.5 l-2.5 2.5 2.5 2.5 M2 -2.5 l2.5 2.5 -2.5 2.5"/>
  </g>
}

view PostGrip(post: Post) {
  center = post.column.center()
  radius = in_cm(post.column.length()) * 0.71 + text_size_in(studio.frame) * 0.45

  <circle
    id={grip_id(post.support, post.home)}
    class="grip"
    cx={in_cm(center.x)}
    cy={in_cm(center.y)}
    r={radius}
    tabindex="0"
    role="button"
    aria-label={wording.post_name(post)}
    aria-description="Move it with the arrow keys."
    on.pointerdown={grab(:post(post.support, post.home), event)}
    on.mousedown={focus_held_post(event)}
    on.keydown={nudge(post, event)}
  />
}

fn grip_id(support: Int, home: Point) -> HtmlName {
  "grip-{support}-{home.x.sign() + 1}-{home.y.sign() + 1}"
}

// The browser offers the grip that's on top, or for a finger one that's near.
fn grab(offered: Grip, event: PointerEvent) {
  if event.button != 0 or studio.is_dragging { return }
  grip = if pressed_post(event) is some(post) {
    Grip.post(post.support, post.home)
  } else {
    offered
  }

  @press = Press { pointer: event.id, x: event.client_x, y: event.client_y, grip }
  studio.begin_drag(grip)
}

// The rings are found as they're drawn, since the styles enlarge them for a finger.
fn pressed_post(event: PointerEvent) -> Post? {
  ids = document.elements_from_point(event.client_x, event.client_y).map(element => element.id)
  posts = studio.shown.seating.layout.posts
  ringed = posts.filter(post => ids.has("{grip_id(post.support, post.home)}"))
  plan = try page.rect("#plan")
  x = event.client_x - plan.x - plan.width / 2.0
  y = event.client_y - plan.y - plan.height / 2.0
  nearest_post(ringed, on_floor(x, y, plan.width))
}

// The browser would give the arrow keys to the ring that's on top.
fn focus_held_post(event: PointerEvent) {
  if event.button == 0
      and @press.grip is some(:post(support, home))
      and document.get_element_by_id("{grip_id(support, home)}") is some(ring) {
    event.prevent_default()
    ring.focus(prevent_scroll: true)
  }
}

pub fn follow(event: PointerEvent) {
  if event.id != @press.pointer or not studio.is_dragging { return }
  studio.drag_by(on_floor(event.client_x - @press.x, event.client_y - @press.y, event.width))
}

pub fn let_go(event: PointerEvent) {
  if event.id == @press.pointer { studio.finish_drag() }
}

// The lengths that these pixels stand for, on a plan that's `plan_width` pixels wide.
fn on_floor(x: F64, y: F64, plan_width: F64) -> Point {
  scale = studio.frame.width * F64(cm) / plan_width
  Point { x: nearest(x * scale), y: nearest(y * scale) }
}

fn nudge(post: Post, event: KeyEvent) {
  (x, y) = match event.key {
    "ArrowLeft" => (-1, 0)
    "ArrowRight" => (1, 0)
    "ArrowUp" => (0, -1)
    "ArrowDown" => (0, 1)
    else => return
  }

  event.prevent_default()
  to = nudged(post.home, studio.design.supports[post.support], Point { x, y }, studio.units.step)
  studio.change(it => edits.move_support(edit it, post.support, to))

  // Posts join and part at the middle, so this one may now be a different element.
  Window.focus(grip_id(post.support, to))
}
