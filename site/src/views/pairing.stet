// The soil along the bottom of the tank, where two snails are paired and their eggs are found.
import icons { Icon }
import ../rules/looks { name_of }
import ../rules/odds
import ../rules/records { ClutchId, Parents, SnailId }
import ../state/keeper
import ../state/selection
import ../words
import ./eggs { Eggs }

pub view Soil() {
  live laid = keeper.game.clutches_in(:soil)

  <div class="soil" id="soil" tabindex="-1">
    if not @laid.is_empty() {
      <Nest clutches={@laid}/>
      if selection.picked.size == 2 {
        <p class="refusal" role="status">{words.refusal(:eggs_in_soil)}</p>
      }
    } else if selection.picked is [one, other] {
      <Couple one={one} other={other}/>
    } else if selection.picked is [one] {
      <Single id={one}/>
    } else {
      <p class="prompt">"Pick two snails to pair them."</p>
    }
  </div>
}

view Single(id: SnailId) {
  <div class="couple">
    <p class="prompt">"Now pick a partner for {name_of(id)}."</p>
    if keeper.can(:release(id)) {
      <button class="chalk" on.click={keeper.play(:release(id))}>
        <Icon name={icons.shrub}/>
        "Release {name_of(id)}"
      </button>
    }
  </div>
}

view Couple(one: SnailId, other: SnailId) {
  <div class="couple">
    <div class="forecast">
      <h2>"{name_of(one)} and {name_of(other)}"</h2>
      if keeper.game.refusal(:pair(one, other)) is some(reason) {
        <p class="refusal" role="status">{words.refusal(reason)}</p>
      } else if keeper.is_own_chart {
        <p>"Each will lay a clutch that the other has fathered."</p>
      } else {
        <Forecast one={one} other={other}/>
      }
    </div>
    <button
      class="lamp"
      disabled={not keeper.can(:pair(one, other))}
      on.click={keeper.play(:pair(one, other))}
    >
      <Icon name={icons.heart}/>
      "Pair them"
    </button>
  </div>
}

view Forecast(one: SnailId, other: SnailId) {
  live young = odds.of_young(keeper.records, Parents { mother: one, father: other })

  <dl>
    <LeftChance mother={one}/>
    <LeftChance mother={other}/>
    <div><dt>"Each egg's own genes are LL"</dt><dd>{words.chance_of_two_lefts(@young)}</dd></div>
  </dl>
}

view LeftChance(mother: SnailId) {
  <div>
    <dt>"{name_of(mother)}'s eggs coil left"</dt>
    <dd>{words.chance_of_two_lefts(keeper.odds_in_tank.get(mother))}</dd>
  </div>
}

view Nest(clutches: [ClutchId]) {
  <ul class="nest">
    for id in clutches { <Laid id={id}/> }
  </ul>
}

view Laid(id: ClutchId) {
  clutch = keeper.records.clutches.get(id) else return
  mother = name_of(clutch.mother)

  caption = if keeper.can(:separate(id)) { "Move to a jar" } else { "No free jar" }

  // Each clutch keeps to its side, so that the second doesn't slide under the pointer.
  <li class.second={id % 2 == 1}>
    <svg viewBox="-34 -36 68 44" aria-hidden="true"><Eggs/></svg>
    <div>
      <h2>"{mother}'s eggs " <small>"by {name_of(clutch.father)}"</small></h2>
      <div class="choices">
        <button
          class="lamp small"
          aria-label="{caption}: {mother}'s eggs"
          disabled={not keeper.can(:separate(id))}
          on.click={keeper.play(:separate(id))}
        >
          {caption}
        </button>
        <button
          class="chalk small"
          aria-label="Put outside: {mother}'s eggs"
          // This may appear under the second half of a double click on Pair them.
          on.click={if event.click_count < 2 { keeper.play(:put_outside(id)) }}
        >
          "Put outside"
        </button>
      </div>
    </div>
  </li>
}
