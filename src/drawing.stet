// A picture as a list of marks, and how it's written as SVG. Distances are in pixels.
//
// A mark's x is measured from the side where lines start. Only this module knows whether that's the
// left or the right, so one layout serves both directions.
import markup
import ./directions { Direction }
import ./tags
import ./typeset

pub data Point { x: Int, y: Int }

pub const ink = "#26221c"
pub const gray = "#6b655a"
pub const hairline = "#ddd7ca"
const paper = "#fffdf8"

const serif = "Georgia, 'Times New Roman', 'Liberation Serif', serif"
const sans = "Helvetica, Arial, 'Liberation Sans', sans-serif"

// What a piece of text is for. Its name is its class in the SVG. `leading` is the height of a row.
pub table Style | size: Int | leading: Int | weight: Int | family: Str {
  title         | 26        | 34           | 400         | serif
  wording       | 18        | 26           | 400         | serif
  number        | 12        | 16           | 400         | sans
  arc_end       | 12        | 16           | 400         | sans
  tag           | 13        | 15           | 400         | sans
  letter        | 13        | 16           | 700         | sans
  landmark      | 12        | 16           | 700         | sans
  heading       | 15        | 26           | 700         | sans
  note          | 13        | 19           | 400         | sans
  listed_tags   | 13        | 19           | 400         | sans
  listed_lines  | 13        | 19           | 400         | sans
  chart         | 13        | 19           | 400         | sans
}

pub fn Style.width(self, text: Str) -> Int { typeset.width(text, @size) }

pub fn Style.wrap(self, text: Str, max_width: Int) -> List<Text> {
  typeset.wrap(text, @size, max_width)
}

// Which part of a caption is at its point, going by the sheet's direction.
pub type Align = start | middle | end

// One row of text. `at.y` is the middle of the row.
pub data Caption {
  style: Style,
  at: Point,
  text: Text,
  color: Text = ink,
  align: Align = :start,
  // For a row of a longer text. By default, the row's letters decide.
  direction: Direction? = none,
}

pub data Stroke { class: Text, points: List<Point>, color: Text, thickness: Int = 1 }

// A filled rectangle. `corner` is at its top, on the side where lines start.
pub data Panel { class: Text, corner: Point, width: Int, height: Int, color: Text }

// Half of a dashed ellipse, from `top` down to `bottom`, that reaches `bulge` away from the side
// where lines start.
pub data Arc { top: Point, bottom: Point, bulge: Int, opacity_percent: Int }

pub type Mark = caption(Caption) | stroke(Stroke) | panel(Panel) | arc(Arc)

// Later marks are drawn over earlier ones.
pub data Drawing { title: Text, direction: Direction, width: Int, height: Int, marks: List<Mark> }

pub fn Drawing.svg(self) -> Text {
  elements: List<Html> = @marks.map(mark => @element(mark))
  document: Html = """
    <svg xmlns="http://www.w3.org/2000/svg" width="{@width}" height="{@height}" viewBox="0 0 {@width} {@height}">
    <title>{@title}</title>
    <rect width="{@width}" height="{@height}" fill="{paper}"/>
    {elements}</svg>

    """
  document.xml()
}

fn Drawing.element(self, mark: Mark) -> Html {
  match mark {
    :caption(caption) => @caption_element(caption)
    :stroke(stroke) => @stroke_element(stroke)
    :panel(panel) => @panel_element(panel)
    :arc(arc) => @arc_element(arc)
  }
}

fn Drawing.caption_element(self, caption: Caption) -> Html {
  Caption { style, at, text, color, align, .. } = caption
  direction = caption.direction else directions.of_text(text, @direction)

  // SVG's anchor goes by the text's own direction.
  anchor: Align = match align {
    :start if direction != @direction => :end
    :end if direction != @direction => :start
    else => align
  }

  shown: Text = if style is :tag | :listed_tags {
    tags.join(tags.split(text).map(tag => directions.keep_together(tag, direction)))
  } else {
    text
  }

  baseline = at.y + style.size / 3
  """
    <text class="{style.name}" x="{@svg_x(at.x)}" y="{baseline}" direction="{direction.name}" text-anchor="{anchor.name}" font-family="{style.family}" font-size="{style.size}" font-weight="{style.weight}" fill="{color}" xml:space="preserve">{shown}</text>

    """
}

fn Drawing.stroke_element(self, stroke: Stroke) -> Html {
  points = stroke.points.map(point => @coordinates(point)).join(" ")
  """
    <polyline class="{stroke.class}" points="{points}" fill="none" stroke="{stroke.color}" stroke-width="{stroke.thickness}" stroke-linejoin="round"/>

    """
}

fn Drawing.panel_element(self, panel: Panel) -> Html {
  Panel { class, corner, width, height, color } = panel
  left = min(@svg_x(corner.x), @svg_x(corner.x + width))
  """
    <rect class="{class}" x="{left}" y="{corner.y}" width="{width}" height="{height}" rx="4" fill="{color}"/>

    """
}

fn Drawing.arc_element(self, arc: Arc) -> Html {
  radii = "{arc.bulge},{(arc.bottom.y - arc.top.y) / 2}"
  sweep = if @direction is :ltr { 1 } else { 0 }
  path = "M{@coordinates(arc.top)} A{radii} 0 0 {sweep} {@coordinates(arc.bottom)}"
  opacity = (F64(arc.opacity_percent) / 100.0).to_fixed(2)
  """
    <path class="left-out" d="{path}" fill="none" stroke="{gray}" stroke-width="1.5" stroke-dasharray="5 3" stroke-opacity="{opacity}"/>

    """
}

fn Drawing.coordinates(self, point: Point) -> Text { "{@svg_x(point.x)},{point.y}" }

fn Drawing.svg_x(self, x: Int) -> Int {
  if @direction is :ltr { x } else { @width - x }
}
