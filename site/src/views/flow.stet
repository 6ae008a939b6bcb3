// A picture of who serves whom, and of where each support department's own cost ends up.
// A click on a team is only a shortcut, since the keys can select a team in the results.
import ../rules/allocation { Allocation }
import ../rules/figures { money, percent }
import ../rules/sheet { Sheet }
import ./flow_layout { Arc, Node, Ribbon, lay_out }
import ./tones { tone }

// Distances from the picture's left edge.
const sources_left = 100.0
const ribbons_left = 236.0
const ribbons_middle = 340.0
const ribbons_right = 444.0
const width = 570.0

const bar_width = 6.0
const arrow_length = 8.0

// On paper, a picture that's taller than this would be too small to read if it were shrunk to fit.
// So it's squashed instead, and each label goes on one line.
const tallest_on_paper = 640.0
const squashed_height = 390.0

pub view Flow(
  sheet: Sheet,
  allocation: Allocation,
  selected: Int,
  picked: Int?,
  on.select: Text,
  on.pick: Text,
) {
  live layout = lay_out(sheet, allocation, picked: picked)
  live is_squashed = @layout.height > tallest_on_paper
  live paper_height = if @is_squashed { squashed_height } else { @layout.height }

  <section class="panel" id="flow" aria-labelledby="flow-heading">
    <header>
      <hgroup>
        <h2 id="flow-heading">"Where the support costs go"</h2>
        <p>
          "Arrows show who serves whom. Ribbons show where each cost ends up. "
          <span class="hint">"Pick a support department to see only its arrows."</span>
        </p>
      </hgroup>
    </header>
    <div class="picture">
      <svg
        viewBox="0 0 {width} {@layout.height}"
        preserveAspectRatio="none"
        class.squashed={@is_squashed}
        style.--shape="{width / @paper_height}"
        style.--stretch="{@layout.height / @paper_height}"
        role="group"
        aria-label="The flow of support costs to the teams. The tables above have its figures."
      >
        for arc in @layout.arcs key (arc.provider, arc.user) { <Arrow sheet={sheet} arc={arc}/> }
        for ribbon in @layout.ribbons key (ribbon.source, ribbon.team) {
          <Band
            sheet={sheet}
            ribbon={ribbon}
            is_selected={ribbon.team == selected}
            on.click={on.select(sheet.name_of(ribbon.team))}
          />
        }
        for node in @layout.sources {
          name = sheet.name_of(node.department)
          <g
            role="button"
            tabindex="0"
            aria-label="Only the arrows of {name}"
            aria-pressed={picked == node.department}
            class="source tone-{tone(sheet, node.department)}"
            on.click={on.pick(name)}
            on.keydown.enter={on.pick(name)}
            on.keydown.space.prevent={on.pick(name)}
          >
            <rect
              class="box"
              x={sources_left}
              y={node.top}
              width={ribbons_left - sources_left}
              height={node.height}
              rx="4"
            />
            <Bar node={node} left={ribbons_left - bar_width}/>
            <Label name={name} node={node} left={sources_left + 10.0}/>
          </g>
        }
        for node in @layout.teams {
          name = sheet.name_of(node.department)
          <g
            role="presentation"
            class="team"
            class.selected={node.department == selected}
            on.click={on.select(name)}
          >
            <rect
              class="box"
              x={ribbons_right}
              y={node.top}
              width={width - ribbons_right}
              height={node.height}
              rx="4"
            />
            <Bar node={node} left={ribbons_right}/>
            <Label name={name} node={node} left={ribbons_right + bar_width + 8.0}/>
          </g>
        }
      </svg>
    </div>
  </section>
}

view Bar(node: Node, left: F64) {
  <rect class="bar" x={left} y={node.ribbons_top()} width={bar_width} height={node.thickness}/>
}

view Label(name: Str, node: Node, left: F64) {
  <text class="name" data-tip={name} x={left} y={node.middle() - 3.0}>{shortened(name)}</text>
  <text class="amount" x={left} y={node.middle() + 12.0}>{money(node.cents)}</text>
  <text class="one-line" x={left} y={node.middle()}>
    {shortened(name)}
    <tspan dx="4">{money(node.cents)}</tspan>
  </text>
}

fn shortened(name: Str) -> Text {
  room = 17
  if name.char_count() <= room { return name }
  var start = ""
  for letter in name.chars {
    if start.char_count() < room - 1 { start.push_char(letter) }
  }

  "{start.trim()}…"
}

view Band(sheet: Sheet, ribbon: Ribbon, is_selected: Bool, on.click) {
  Ribbon { source, team, cents, left, right, thickness } = ribbon
  (x1, x2, x3) = (ribbons_left, ribbons_middle, ribbons_right)
  (low_left, low_right) = (left + thickness, right + thickness)

  <path
    role="presentation"
    class="ribbon tone-{tone(sheet, source)}"
    class.selected={is_selected}
    d="M{x1} {left} C{x2} {left} {x2} {right} {x3} {right} V{low_right} C{x2} {low_right} {x2} {low_left} {x1} {low_left} Z"
    data-tip="{sheet.name_of(team)} bears {money(cents)} of {sheet.name_of(source)}"
    on.click={on.click()}
  />
}

// Half an ellipse, which is wider the farther it goes, and thicker the larger its share.
view Arrow(sheet: Sheet, arc: Arc) {
  Arc { provider, user, start, end } = arc
  (used, total) = (sheet.charged_usage(provider, user), sheet.charged_row(provider).sum())
  base = sources_left - arrow_length
  rise = (end - start).abs() / 2.0
  bulge = (base - 4.0) * rise / (rise + 36.0)
  sweep = if end < start { 1 } else { 0 }

  <g
    class="arrow tone-{tone(sheet, provider)}"
    data-tip="{sheet.name_of(user)} uses {percent(used, total)} of {sheet.name_of(provider)}"
  >
    <path
      class="shaft"
      d="M{sources_left} {start} H{base} A{bulge} {rise} 0 0 {sweep} {base} {end}"
      stroke-width={1.0 + 5.0 * F64(used) / F64(total)}
    />
    <path class="head" d="M{sources_left} {end} L{base} {end - 4.5} V{end + 4.5} Z"/>
  </g>
}
