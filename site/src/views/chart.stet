// The picture of the family chart. chart_zoom.stet chooses which part of it is in view.
import extra/zoomable { Zoom, Zoomable }
import ../rules/gene_claims { WhatIf }
import ../rules/genes { Gene }
import ../rules/layout {
  Layout, Point, lay_out, plate_bottom, plate_top, plate_width, tag_height, tag_reach, tag_to_snail,
  tag_width,
}
import ../rules/looks { name_of }
import ../rules/records { ClutchId, SnailId, Subject }
import ../state/keeper
import ../state/selection
import ../state/what_if
import ../words
import ./chart_zoom { element_id, steer_zoom }
import ./snail { Shell }

pub view Chart(is_covered: Bool) {
  var wants_dead_ends = false

  // A what-if has to be seen to fit every hatching.
  live is_supposing = what_if.shown is not none
  live shows_all = @wants_dead_ends or @is_supposing
  live plan = lay_out(keeper.game, @shows_all)
  var zoom = Zoom()
  live steering = steer_zoom(@plan, () => @zoom, on.move: @zoom = value)

  <div class="chart" class.covered={is_covered} class.supposing={@is_supposing}>
    <div class="sheet">
      <Zoomable label="The family chart" fills most={@steering.largest_scale} zoom={edit @zoom}>
        <svg class="tree" viewBox="{@plan.left} 0 {@plan.width} {@plan.height}">
          // A parent's lines share its lanes, so those that are lit go on top.
          for id in @plan.clutches.keys().sorted_by(id => is_lit(id)) key id {
            <Descent id={id} plan={@plan}/>
          }
          for (subject, at) in @plan.reading_order() key element_id(subject) {
            match subject {
              :snail(id) => <Member id={id} at={at} on.focus={@steering.follow_focus(subject)}/>
              :clutch(id) => <Tag id={id} at={at} on.focus={@steering.follow_focus(subject)}/>
            }
          }
        </svg>
      </Zoomable>
    </div>
    <div class="legend">
      <span><i class="sample"></i>"mother"</span>
      <span><i class="sample dashed"></i>"father"</span>
      <label>
        <input
          type="checkbox"
          checked={@shows_all}
          disabled={@is_supposing}
          on.change={@wants_dead_ends = checked}
        />
        "Show dead ends"
      </label>
    </div>
    if what_if.shown is some(shown) { <BlotMessage shown={shown}/> }
  </div>
}

view BlotMessage(shown: WhatIf) {
  <div class="blot">
    <p role="alert">
      <strong>"The clutches don't prove that."</strong>
      " {words.supposing(keeper.records, shown)} "
      "The genes in squares fit every hatching, but they're only one possibility."
    </p>
    <button class="small" aria-label="Close the what-if" on.click={what_if.close()}>"Close"</button>
  </div>
}

// A snail or a tag, as a button that opens its entry.
view Opener(subject: Subject, at: Point, children: view(), ...g) {
  <g
    id={element_id(subject)}
    class="opener"
    transform="translate({at.x} {at.y})"
    role="button"
    tabindex="0"
    aria-current={selection.subject == subject}
    on.click={selection.inspect(subject)}
    on.keydown.enter={selection.inspect(subject)}
    on.keydown.space.prevent={selection.inspect(subject)}
    ...
  >
    children()
  </g>
}

// The lines from a clutch's parents down to its tag, and from there to its young.
view Descent(id: ClutchId, plan: Layout) {
  at = plan.clutches.get(id) else return
  clutch = keeper.records.clutches.get(id) else return

  <g class="descent" class.lit={is_lit(id)} data-clutch={id}>
    <path
      class="from-mother"
      class.left={clutch.coil == :left}
      d={line(plan, clutch.mother, at, -5)}
    />
    <path class="from-father" d={line(plan, clutch.father, at, 5)}/>
    for snail, place in plan.snails key snail {
      if keeper.records.snails[snail].clutch == id {
        <path d="M {at.x} {at.y} v 17 H {place.x} V {place.y}"/>
      }
    }
  </g>
}

// Whether the entry that's open is the clutch's own, or that of one of its parents or its young.
fn is_lit(id: ClutchId) -> Bool {
  clutch = keeper.records.clutches.get(id) else return false
  match selection.subject {
    :snail(snail) =>
      [clutch.mother, clutch.father].has(snail) or keeper.records.snails[snail].clutch == id
    :clutch(open) => open == id
  }
}

// A mother's lines and a father's are nudged apart, so that neither hides the other.
fn line(plan: Layout, parent: SnailId, tag: Point, nudge: Int) -> Text {
  var from = Point { x: plan.snails[parent].x + nudge / 2, y: plan.snails[parent].y + plate_bottom }
  var path = "M {from.x} {from.y}"
  for lane in plan.lanes_between(parent, tag) {
    top = Point { x: lane.x + nudge / 2, y: lane.y - tag_to_snail - tag_height / 2 }
    path.add(" {curve(from, top)} V {lane.y + plate_bottom}")
    from = Point { x: top.x, y: lane.y + plate_bottom }
  }

  "{path} {curve(from, Point { x: tag.x + nudge, y: tag.y - tag_height / 2 })}"
}

fn curve(from: Point, to: Point) -> Text {
  "C {from.x} {from.y + 26} {to.x} {to.y - 26} {to.x} {to.y}"
}

view Tag(id: ClutchId, at: Point, on.focus) {
  clutch = keeper.records.clutches.get(id) else return
  label = keeper.game.broods[id].label
  title = if label.text.is_blank() { "{name_of(clutch.mother)}'s" } else { label.text }

  <Opener
    subject={:clutch(id)}
    at={at}
    class="clutch tape-{label.tape.name}"
    aria-label={words.tag_summary(clutch, label.text)}
    on.focus={on.focus()}
  >
    <rect
      class="paper"
      x={-tag_width / 2}
      y={-tag_height / 2}
      width={tag_width}
      height={tag_height}
      rx="3"
    />
    <rect
      class="hatched {clutch.coil?.name else "eggs"}"
      x={tag_width / 2 - 34}
      y={-tag_height / 2}
      width="34"
      height={tag_height}
      rx="3"
    />
    <text
      class="title"
      x="-17"
      y="4"
      textLength={fitted_width(title)}
      lengthAdjust="spacingAndGlyphs"
    >
      {title}
    </text>
    <text class="verdict" x={tag_width / 2 - 17} y="3.5">{clutch.coil?.word else "eggs"}</text>
    <rect
      class="reach"
      x={-tag_width / 2 - tag_reach}
      y={-tag_height / 2 - tag_reach}
      width={tag_width + 2 * tag_reach}
      height={tag_height + 2 * tag_reach}
      rx="7"
    />
  </Opener>
}

// Five of the widest letters fit on a tape. A longer title is drawn to a width that's guessed from
// its letters, so that it fits whatever the font.
fn fitted_width(title: Str) -> Int? {
  if title.char_count() <= 5 { return none }
  var width = 0
  for letter in title.chars {
    width += match letter {
      ' ' | '\'' | 'f' | 'i' | 'j' | 'l' | 't' => 4
      'a'..='z' | '0'..='9' => 6
      else => 9
    }
  }

  min(width, tag_width - 42)
}

view Member(id: SnailId, at: Point, on.focus) {
  snail = keeper.records.snails.get(id) else return
  genes = keeper.written[id]
  guess = keeper.guess_for(id)
  supposed = what_if.shown?.genes.get(id)
  aside = supposed.map(it => ", {words.letters(it)} in this what-if") else ""

  <Opener
    subject={:snail(id)}
    at={at}
    class="member"
    class.gone={not keeper.game.is_in_tank(id)}
    aria-label="{name_of(id)} on the chart: {words.summary(snail.coil, genes, guess)}{aside}"
    on.focus={on.focus()}
  >
    <rect
      class="plate"
      x={-plate_width / 2}
      y={plate_top}
      width={plate_width}
      height={plate_bottom - plate_top}
      rx="9"
    />
    <g
      class="portrait"
      transform="translate({if snail.coil == :left { -7 } else { -11 }} -1) scale(0.52)"
    >
      <Shell coil={snail.coil} look={keeper.all_looks[id]}/>
    </g>
    if supposed is some(pair) {
      for i, gene in pair.in_order() key i { <SupposedGene gene={gene} y={i * 17 - 9}/> }
    } else {
      for i, gene in genes key i { <GeneMark gene={gene} y={i * 17 - 9}/> }
    }
    if guess is some(pair) {
      <g class="guess" transform="translate(-19 -12) rotate(-8)">
        <rect x="-12" y="-7" width="24" height="14" rx="2"/>
        <text y="4">{pair.letters}</text>
      </g>
    }

    <text class="name" y="29">{name_of(id)}</text>
  </Opener>
}

view GeneMark(gene: Gene?, y: Int) {
  <g class="gene {gene?.name else "unknown"}" transform="translate(20 {y})">
    <circle r="7.6"/>
    <text y="3.6">{gene?.letter else "?"}</text>
  </g>
}

// It's hollow and square, where ink is solid and round.
view SupposedGene(gene: Gene, y: Int) {
  <g class="supposed {gene.name}" transform="translate(20 {y})">
    <rect x="-7.5" y="-7.5" width="15" height="15"/>
    <text y="4">{gene.letter}</text>
  </g>
}
