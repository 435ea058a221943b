// Lays out the study sheet from top to bottom: the verdict, the figure, the lists of echoes and any
// chart of the test against chance.
import ./chance { Tally, Trial }
import ./chart
import ./directions { Direction }
import ./drawing { Caption, Drawing, Mark, Panel, Point, Stroke, Style, gray, hairline, ink }
import ./echoes { full_points }
import ./figure
import ./groups { Lists }
import ./lists { Listing }
import ./numbers { Numbers }
import ./passage { written }
import ./patterns { Arrangement }
import ./phrases
import ./reading { all_text, go_down, has_text, labeled, passage_rows, spell, spoken }
import ./study { Study }
import ./tags

const margin = 40
const min_content_width = 680
const column_gap = 20
const bar_start = 70
const bar_width = 300
const points_width = 110
const tags_width = 200

// The part of the sheet that's been filled so far, which ends at `y`.
type Page { direction: Direction, content_width: Int, y: Int = margin, marks: List<Mark> = [] }

pub fn draw(study: Study, wanted: Direction? = none, trial: Trial? = none) -> Drawing {
  claim spell(passage_rows(result.marks), written(study.passage.lines))
  claim go_down(passage_rows(result.marks))

  // The list of left-out echoes is on the sheet whole, under its heading.
  claim if study.left_out.size > 0 {
    listed = Lists.new(study)
    numbers = Numbers.new(study.passage.lines, listed, result.direction)
    has_text(result.marks, lists.left_out(listed, numbers).printed())
  }

  // The lines have the same labels as that list.
  claim passage_rows(result.marks).flat_map(row => spoken(row)) == labeled(
    Numbers.new(study.passage.lines, Lists.new(study), result.direction).labels,
    written(study.passage.lines),
  )

  direction = wanted else directions.of_passage(study.passage.lines.map(line => line.wording))
  listed = Lists.new(study)
  numbers = Numbers.new(study.passage.lines, listed, direction)
  title = study.passage.title else "Passage structure"
  plan = figure.Plan.new(study, margin)
  var page = Page { direction, content_width: max(plan.end - margin, min_content_width) }
  page.add_paragraph(:title, title, ink)
  page.add_comparison(study, trial)
  page.add_rule()
  page.y = plan.draw(study, direction, numbers, page.y, edit page.marks)
  page.add_rule()
  page.add_lists(study, listed, numbers)
  if trial is some(:tested(tally)) { page.add_chart(tally) }
  page.add_scoring_note()
  Drawing {
    title,
    direction,
    width: page.content_width + 2 * margin,
    height: page.y + margin,
    marks: page.marks,
  }
}

fn Page.add_comparison(edit self, study: Study, trial: Trial?) {
  claim passage_rows(@marks) == passage_rows(old @marks)

  @add_paragraph(:heading, phrases.headline(study, trial), ink)
  if study.echo_count() > 0 { @add_scores(study) }
  if trial is some(asked) { @add_paragraph(:note, asked.sentence(), ink) }
}

// Each bar is measured against all the echoes, so that a narrow or a thin win looks like one.
fn Page.add_scores(edit self, study: Study) {
  claim passage_rows(@marks) == passage_rows(old @marks)

  @y += 4
  @add_bar(study, study.chosen, ink)
  @add_bar(study, study.other, "#a39b8b")
  others = study.other_centers().size
  if others > 0 { @add_paragraph(:note, phrases.equal_centers(others), ink) }
}

fn Page.add_bar(edit self, study: Study, arrangement: Arrangement, color: Str) {
  claim passage_rows(@marks) == passage_rows(old @marks)

  all_points = study.all_points()
  corner = Point { x: margin + bar_start, y: @y + 4 }
  track = Panel { class: "track", corner, width: bar_width, height: 11, color: hairline }
  width = bar_width * arrangement.points / all_points
  @marks.push(:panel(track))
  @marks.push(:panel(Panel { ..track, class: "bar", width, color }))

  echo_count = study.echo_count().with_noun("echo", "echoes")
  score = "{arrangement.points} of {all_points} points, {arrangement.brackets.size} of {echo_count}"
  _ = @add_column(:note, arrangement.shape.name, 0, bar_start, ink)
  @y = @add_last_column(:note, score, bar_start + bar_width + 10, ink)
}

fn Page.add_lists(edit self, study: Study, listed: Lists, numbers: Numbers) {
  claim if study.left_out.size > 0 { has_text(@marks, lists.left_out(listed, numbers).printed()) }
  claim passage_rows(@marks) == passage_rows(old @marks)

  if study.echo_count() > 0 {
    @add_list(Listing("In the {study.chosen.shape.name} pattern", listed.chosen, numbers))
    spec start = all_text(@marks).size
    @add_list(lists.left_out(listed, numbers))
    @add_other_centers(listed, numbers)
    other_name = "For comparison, the best {study.other.shape.name} pattern"
    @add_list(Listing(other_name, listed.other, numbers))
    prove appears_at(all_text(@marks), lists.left_out(listed, numbers).printed(), start)
  }

  lone_tags = study.lone_tags()
  if not lone_tags.is_empty() {
    @add_paragraph(:heading, "Tags on only one line", ink)
    @add_paragraph(:listed_tags, tags.join(lone_tags), ink)
    @y += 14
  }
}

fn Page.add_chart(edit self, tally: Tally) {
  claim passage_rows(@marks) == passage_rows(old @marks)
  claim all_text(old @marks).is_prefix_of(all_text(@marks))

  @add_paragraph(:heading, "Against chance", ink)
  @y = chart.draw(tally, Point { x: margin, y: @y }, edit @marks) + 6
  @add_paragraph(:note, "Tags chosen with a pattern in mind can beat chance by themselves.", ink)
  @y += 14
}

fn Page.add_scoring_note(edit self) {
  claim passage_rows(@marks) == passage_rows(old @marks)
  claim all_text(old @marks).is_prefix_of(all_text(@marks))

  scoring = "An echo is two lines that share a tag. Each shared tag earns it {full_points} points, "
    + "divided by the number of other lines with that tag and rounded up. "
    + "The scores measure the tagging, and not the author's intent."
  @add_paragraph(:note, scoring, gray)
}

fn Page.add_list(edit self, listing: Listing) {
  claim passage_rows(@marks) == passage_rows(old @marks)
  claim all_text(@marks) == all_text(old @marks) + listing.printed()

  @add_paragraph(:heading, listing.heading, ink)
  for at, row in listing.rows {
    invariant all_text(@marks)
      == all_text(old @marks)
        + listing.heading.bytes
        + listing.rows[..at].flat_map(done => done.printed())

    points_start = tags_width + column_gap
    tags_end = @add_column(:listed_tags, row.tags, 0, tags_width, ink)
    points_end = @add_column(:note, row.points, points_start, points_width, gray)
    pairs_end = @add_last_column(
      :listed_lines,
      row.pairs.join(",  "),
      points_start + points_width + column_gap,
      ink,
    )
    @y = max(tags_end, max(points_end, pairs_end))
  }

  @y += 14
}

fn Page.add_other_centers(edit self, listed: Lists, numbers: Numbers) {
  claim passage_rows(@marks) == passage_rows(old @marks)
  claim all_text(old @marks).is_prefix_of(all_text(@marks))

  if listed.other_centers.is_empty() { return }
  @add_paragraph(:heading, phrases.other_centers_heading, ink)
  @add_paragraph(:listed_lines, lists.other_centers(listed, numbers), ink)
  @y += 14
}

// Wraps `text` into a column that starts `offset` from the margin, and returns where it ends.
fn Page.add_column(edit self, style: Style, text: Str, offset: Int, width: Int, color: Str) -> Int {
  claim if style is not :number | :wording { passage_rows(@marks) == passage_rows(old @marks) }
  claim all_text(@marks) == all_text(old @marks) + text.bytes

  direction = directions.of_text(text, @direction)
  var y = @y
  for row in style.wrap(text, width) {
    at = Point { x: margin + offset, y: y + style.leading / 2 }
    @marks.push(:caption(Caption { style, at, text: row, color, direction }))
    y += style.leading
  }

  y
}

fn Page.add_last_column(edit self, style: Style, text: Str, offset: Int, color: Str) -> Int {
  @add_column(style, text, offset, @content_width - offset, color)
}

fn Page.add_paragraph(edit self, style: Style, text: Str, color: Str) {
  @y = @add_last_column(style, text, 0, color)
}

fn Page.add_rule(edit self) {
  y = @y + 16
  points: List<Point> = [Point { x: margin, y }, Point { x: margin + @content_width, y }]
  @marks.push(:stroke(Stroke { class: "rule", points, color: hairline }))
  @y = y + 16
}
