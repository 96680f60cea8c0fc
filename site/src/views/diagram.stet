// The team in a ring, with an arrow from each rater to those whom they put above their own average.
import math
import ../rules/pairs { points }
import ../rules/review { Review }
import ../rules/team { Team }
import ../store

// A rating has to be this far above its rater's average to be drawn, so that the ring stays
// legible.
const least_points = 105

const center = Point { x: 160.0, y: 106.0 }
const ring_radius = 78.0
const dot_radius = 8.0

data Point { x: F64, y: F64 }

pub view Diagram(team: Team, review: Review) {
  live shares = team.grid.shares(store.course.policy.counts_self)
  live size = team.members.size

  <figure class="diagram" class.crowded={@size > 7}>
    <svg viewBox="0 0 320 212" role="group" aria-label="Who rates whom above their own average">
      <circle class="ring" cx={center.x} cy={center.y} r={ring_radius}/>
      for rater, row in @shares key rater {
        for member, share in row key member {
          percent = points(share else continue)
          is_paired = review.is_paired(rater, member)
          if rater == member or (percent < least_points and not is_paired) { continue }
          <Arrow
            from={seat(rater, @size)}
            to={seat(member, @size)}
            percent={percent}
            is_paired={is_paired}
            label="{team.members[rater]} → {team.members[member]}"
          />
        }
      }
      for member, name in team.members key member {
        <Seat name={name} at={seat(member, @size)} is_flagged={review.is_flagged(member)}/>
      }
    </svg>
    <figcaption class="legend">
      "Arrows: {least_points - 100}% or more above the rater’s average."
    </figcaption>
  </figure>
}

view Seat(name: Str, at: Point, is_flagged: Bool) {
  live label = at.toward(center, -16.0)
  live anchor: Literal = if @label.x < center.x - 10.0 {
    "end"
  } else if @label.x > center.x + 10.0 {
    "start"
  } else {
    "middle"
  }

  <g class="seat" role="img" aria-label={name} class.flagged={is_flagged}>
    <circle cx={at.x} cy={at.y} r={dot_radius}/>
    <text x={@label.x} y={@label.y} text-anchor={@anchor} dominant-baseline="central">
      {shortened(name)}
    </text>
  </g>
}

fn shortened(name: Str) -> Text {
  if name.char_count() <= 11 { name } else { "{name.first_bytes(10).trim()}…" }
}

// An arrow bows to its own side, so that it doesn't lie on the one that's coming back.
view Arrow(from: Point, to: Point, percent: Int, is_paired: Bool, label: Str) {
  live bend = Point {
    x: (from.x + to.x) / 2.0 + (to.y - from.y) * 0.14,
    y: (from.y + to.y) / 2.0 - (to.x - from.x) * 0.14,
  }

  live width = 1.0 + F64((percent - 100).clamp(0, 50)) / 16.0
  live start = from.toward(@bend, dot_radius + 2.0)
  live tip = to.toward(@bend, dot_radius + 2.0)
  live neck = to.toward(@bend, dot_radius + 6.0 + @width * 1.5)

  <g class="arrow" role="img" aria-label="{label}: {percent}%" class.mutual={is_paired}>
    <title>"{label}: {percent}%"</title>
    <path
      d="M {@start.x} {@start.y} Q {@bend.x} {@bend.y} {@neck.x} {@neck.y}"
      stroke-width={@width}
    />
    <polygon points={head(@neck, @tip)}/>
  </g>
}

fn head(neck: Point, tip: Point) -> Text {
  (across_x, across_y) = ((tip.y - neck.y) * 0.55, (neck.x - tip.x) * 0.55)
  "{tip.x},{tip.y} {neck.x + across_x},{neck.y + across_y} {neck.x - across_x},{neck.y - across_y}"
}

// The first member is at the top, and the rest follow clockwise.
fn seat(member: Size, size: Size) -> Point {
  angle = F64(member) / F64(size) * 2.0 * math.pi
  Point { x: center.x + ring_radius * angle.sin(), y: center.y - ring_radius * angle.cos() }
}

fn Point.toward(self, other: Point, distance: F64) -> Point {
  (across, down) = (other.x - @x, other.y - @y)
  part = distance / (across * across + down * down).sqrt()
  Point { x: @x + across * part, y: @y + down * part }
}
