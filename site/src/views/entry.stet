// The notebook's entries. A snail's has what's proved about it and why, and what's only likely. A
// clutch's has what was seen of it, and what the player has claimed.
import icons { Icon }
import ../rules/genes { Claim, Gene, Pair }
import ../rules/looks { name_of }
import ../rules/odds { Odds, percent }
import ../rules/own_chart { OwnChart }
import ../rules/records { ClutchId, SnailId, Subject }
import ../rules/stories { lefty }
import ../state/keeper
import ../state/what_if
import ../words
import ./badges { Bead, Beads, CoilBadge }
import ./eggs { Eggs }
import ./snail { Snail }

pub view SnailEntry(id: SnailId, on.blot) {
  snail = keeper.records.snails.get(id) else return

  <article class="entry" aria-label="{name_of(id)}'s entry" tabindex="-1">
    <header>
      <svg viewBox="-66 -56 132 80" aria-hidden="true">
        <Snail coil={snail.coil} look={keeper.all_looks[id]} has_scarf={id == lefty}/>
      </svg>
      <div>
        <h2>{name_of(id)}<Beads genes={keeper.written[id]}/><CoilBadge coil={snail.coil}/></h2>
        <p class="origin">{words.origin(keeper.game, id)}</p>
      </div>
      if keeper.can(:release(id)) {
        <button class="small" on.click={keeper.play(:release(id))}>
          <Icon name={icons.shrub}/>
          "Release"
        </button>
      } else if not keeper.game.is_in_tank(id) {
        <span class="gone">"In the garden"</span>
      }
    </header>
    if keeper.own_chart is some(own) {
      <OwnFindings id={id} own={own} on.blot={on.blot()}/>
    } else {
      <div class="findings">
        <ProvedGenes id={id}/>
        <LikelyGenes id={id}/>
      </div>
    }
  </article>
}

view ProvedGenes(id: SnailId) {
  mark = keeper.proved.get(id) else return

  <div>
    <h3>"In ink: proved"</h3>
    <Clues clues={words.clues(keeper.records, id, mark)}/>
  </div>
}

view Clues(clues: [(Gene?, Text)]) {
  <ul class="clues">
    for i, (gene, reason) in clues key i {
      <li><Bead gene={gene}/><span class="reason">{reason}</span></li>
    }
  </ul>
}

// The buttons go last, at the notebook's foot, so a new clue doesn't move them under the pointer.
view OwnFindings(id: SnailId, own: OwnChart, on.blot) {
  mark = keeper.proved.get(id) else return

  <div class="own-findings">
    <div key={id} aria-live="polite">
      <Clues clues={words.own_clues(keeper.records, id, mark, own)}/>
    </div>
    <div class="tools" role="group" aria-label="Claim a gene for {name_of(id)}">
      <h3>"Ink"</h3>
      for claimed in Claim.all {
        <ClaimButton about={:snail(id)} claimed={claimed} own={own} on.blot={on.blot()}/>
      }
    </div>
    <Guesses id={id} own={own}/>
  </div>
}

view ClaimButton(about: Subject, claimed: Claim, own: OwnChart, on.blot) {
  // A blot is for good, so it mustn't come of the second half of a double click on a dialog.
  fn make_claim(click: PointerEvent) {
    if click.click_count > 1 { return }
    keeper.claim_gene(about, claimed)
    if what_if.shown is not none { on.blot() }
  }

  caption = if about is :snail(_) { claimed.caption } else { words.clutch_caption(claimed) }
  is_inked = own.has_inked(about, claimed)

  // It isn't really disabled, so that it keeps the keyboard's focus.
  <button class="small" aria-disabled={is_inked} on.click={make_claim(event)}>{caption}</button>
}

view Guesses(id: SnailId, own: OwnChart) {
  <div class="tools" role="group" aria-label="Pencil a guess for {name_of(id)}">
    <h3>"Pencil"</h3>
    <div class="segmented">
      for guess in Pair.all {
        <button
          class="small"
          aria-pressed={keeper.guess_for(id) == guess}
          disabled={not own.can_guess(id, guess)}
          on.click={keeper.pencil(id, guess)}
        >
          {guess.letters}
        </button>
      }
    </div>
    <button
      class="small"
      aria-disabled={keeper.guess_for(id) is none}
      on.click={keeper.pencil(id, none)}
    >
      <Icon name={icons.eraser}/>
      "Erase"
    </button>
  </div>
}

view LikelyGenes(id: SnailId) {
  live found: Odds? = if id < keeper.records.snails.size {
    odds.of_snail(keeper.records, id)
  } else {
    none
  }

  <div>
    <h3>"In pencil: likely"</h3>
    if @found is some(chances) {
      <dl class="chances">
        <Chance pair="RR" chance={chances.no_left}/>
        <Chance pair="RL" chance={chances.one_left}/>
        <Chance pair="LL" chance={chances.two_lefts}/>
      </dl>
    } else {
      <p class="origin">"The family is too tangled to say."</p>
    }
  </div>
}

view Chance(pair: Str, chance: F64) {
  <div>
    <dt>{pair}</dt>
    <dd>
      <span class="bar" style.width="{(chance * 70.0).round_to(1)}px"></span>{percent(chance)}
    </dd>
  </div>
}

pub view ClutchEntry(id: ClutchId, on.blot) {
  clutch = keeper.records.clutches.get(id) else return
  brood = keeper.game.broods[id]
  title = "{name_of(clutch.mother)}'s clutch"
  young = keeper.records.young_of(id).map(name_of)

  <article class="entry" aria-label="The entry of {title}" tabindex="-1">
    <header>
      <svg viewBox="-50 -42 100 60" aria-hidden="true"><Eggs/></svg>
      <h2>{title}</h2>
    </header>
    <dl class="facts">
      <Fact name="Mother" text={name_of(clutch.mother)}/>
      <Fact name="Father" text={name_of(clutch.father)}/>
      <Fact
        name="Laid"
        text={if brood.laid_in == 0 { "before week 1" } else { "week {brood.laid_in}" }}
      />
      <Fact
        name="Label"
        text={if brood.label.text.is_blank() { "no label" } else { "“{brood.label.text}”" }}
      />
      <Fact name="Eggs" text={words.hatching(clutch.coil)}/>
      <Fact name="Lifted out" text={if young.is_empty() { "nobody" } else { young.join(", ") }}/>
    </dl>
    if keeper.own_chart is some(own) and not young.is_empty() {
      <div class="own-findings">
        <div key={id} aria-live="polite"><Clues clues={words.clutch_ink(id, own)}/></div>
        <p class="origin">{words.all_of(brood)}</p>
        <div class="tools for-clutch" role="group" aria-label="Claim a gene for {title}">
          <h3>"Ink"</h3>
          for claimed in Claim.all {
            <ClaimButton about={:clutch(id)} claimed={claimed} own={own} on.blot={on.blot()}/>
          }
        </div>
      </div>
    }
  </article>
}

view Fact(name: Str, text: Str) {
  <div><dt>{name}</dt><dd>{text}</dd></div>
}
