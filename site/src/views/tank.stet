// The tank, with a spot for each snail.
import icons { Icon }
import ../rules/looks { name_of }
import ../rules/odds { percent }
import ../rules/records { SnailId }
import ../rules/stories { lefty }
import ../rules/tank { free_spot }
import ../state/keeper
import ../state/selection
import ../words
import ./badges { Beads }
import ./pairing { Soil }
import ./scenery { Scenery }
import ./snail { Snail }

// In reading order. The first four are staggered, so that a half-empty tank looks lived in.
const spots = [0, 4, 1, 5, 6, 2, 7, 3]

pub view Tank() {
  <section class="tank" aria-label="The tank">
    <div class="glass">
      <Scenery/>
      for spot in spots {
        <div class="spot">
          if keeper.game.pets.find_where(pet => pet.spot == spot) is some(id) {
            <Resident key={id} id={id}/>
          } else if free_spot(keeper.game.pets) == spot and keeper.can(:collect) {
            <button class="chalk small collect" on.click={keeper.play(:collect)}>
              <Icon name={icons.search}/>
              "Find a stranger"
            </button>
          }
        </div>
      }
    </div>
    <Soil/>
  </section>
}

view Resident(id: SnailId) {
  snail = keeper.records.snails.get(id) else return

  <button
    class="resident plain"
    aria-label={name_of(id)}
    aria-description={words.summary(snail.coil, keeper.written[id], keeper.guess_for(id))}
    aria-pressed={selection.picked.has(id)}
    style.--stir="{2100 + id * 370 % 1300}ms"
    on.click={selection.toggle_pick(id)}
  >
    <svg viewBox="-66 -56 132 80" aria-hidden="true">
      <Snail coil={snail.coil} look={keeper.all_looks[id]} has_scarf={id == lefty}/>
    </svg>
    <NameTag id={id}/>
  </button>
}

// The tag is edged with the color of the label on the snail's clutch.
view NameTag(id: SnailId) {
  snail = keeper.records.snails.get(id) else return
  tape = snail.clutch.map(clutch => keeper.game.broods[clutch].label.tape)

  <span class="tag tape-{tape?.name else "none"}">
    <span class="name">{name_of(id)}</span>
    <Beads genes={keeper.written[id]}/>
    if not keeper.is_own_chart
        and keeper.odds_in_tank.get(id)?.two_lefts is some(chance)
        and 0.0 < chance < 1.0 {
      <span class="odds">"LL {percent(chance)}"</span>
    }

    if keeper.guess_for(id) is some(guess) {
      <span class="guess"><Icon name={icons.pencil}/>{guess.letters}</span>
    }

    if keeper.game.pets[id].paired_in == keeper.game.week {
      <span class="paired"><Icon name={icons.heart}/></span>
    }
  </span>
}
