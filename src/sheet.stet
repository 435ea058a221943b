// Lays out the study sheet from top to bottom.
import ./drawing { Caption, Drawing, Mark, Point, Stroke, Style, gray, hairline, ink }
import ./figure
import ./study { Study }

const margin = 40
const min_content_width = 680

// The part of the sheet that's been filled so far, which ends at `y`.
type Page { content_width: Int, y: Int = margin, marks: List<Mark> = [] }

pub fn draw(study: Study) -> Drawing {
  title = study.passage.title else "Passage structure"
  plan = figure.Plan.new(study, margin)
  var page = Page { content_width: max(plan.end - margin, min_content_width) }
  page.add_paragraph(:title, title, ink)
  page.add_rule()
  page.y = plan.draw(study, page.y, edit page.marks)
  Drawing {
    title,
    width: page.content_width + 2 * margin,
    height: page.y + margin,
    marks: page.marks,
  }
}

fn Page.add_paragraph(edit self, style: Style, text: Str, color: Str) {
  for row in style.wrap(text, @content_width) {
    at = Point { x: margin, y: @y + style.leading / 2 }
    @marks.push(:caption(Caption { style, at, text: row, color }))
    @y += style.leading
  }
}

fn Page.add_rule(edit self) {
  y = @y + 16
  points: List<Point> = [Point { x: margin, y }, Point { x: margin + @content_width, y }]
  @marks.push(:stroke(Stroke { class: "rule", points, color: hairline }))
  @y = y + 16
}
