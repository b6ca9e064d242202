// The shelf of jars, where clutches hatch and are labeled, fed and picked from.
import icons { Icon }
import ../rules/game { Move }
import ../rules/looks { name_of }
import ../rules/odds
import ../rules/records { Clutch, ClutchId }
import ../rules/tank { Brood, Label, LabelText, jar_count, longest_label, meals_to_grow }
import ../state/history
import ../state/keeper
import ../words
import ./badges { CoilBadge }
import ./jar { Contents, Glass }

pub view Shelf() {
  <section class="shelf" aria-label="The jars">
    for jar in 0..jar_count {
      <div class="place" role="group" aria-label="Jar {jar + 1}" id="jar-{jar + 1}" tabindex="-1">
        if keeper.game.clutches_in(:jar(jar)) is [id] {
          <FullJar key={id} id={id} number={jar + 1}/>
        } else {
          <div class="stand vacant"><div class="vessel"><Glass number={jar + 1}></Glass></div></div>
          <p class="family dim">"Jar {jar + 1} is empty"</p>
        }
      </div>
    }
  </section>
}

view FullJar(id: ClutchId, number: Int) {
  title = "jar {number}"
  brood = keeper.game.broods.get(id) else return
  clutch = keeper.records.clutches[id]
  parents = [keeper.all_looks[clutch.mother], keeper.all_looks[clutch.father]]

  <div class="stand" class.lucky={clutch.coil == :left}>
    <div class="vessel">
      <Glass number={number}><Contents brood={brood} coil={clutch.coil} parents={parents}/></Glass>
      <Sticker label={brood.label} title={title} on.write={keeper.play(:relabel(id, value))}/>
    </div>
  </div>
  <p class="family">
    "{name_of(clutch.mother)}'s " <span class="dim">"by {name_of(clutch.father)}"</span>
  </p>
  <JarStatus clutch={clutch}/>
  <div class="care">
    if clutch.coil is not none { <Care id={id} brood={brood} title={title}/> }
    <button
      class="chalk small icon"
      aria-label="Empty {title} into the garden"
      data-tip="Empty it into the garden"
      on.click={keeper.play(:put_outside(id))}
    >
      <Icon name={icons.shrub}/>
    </button>
  </div>
}

view Sticker(label: Label, title: Str, on.write: Label) {
  <div class="sticker tape-{label.tape.name}">
    <input
      aria-label="Label for {title}"
      placeholder="Write a label"
      maxlength={longest_label}
      value={label.text}
      on.input={on.write(Label { ..label, text: LabelText.of(value) else return })}
      on.blur={history.end_typing()}
    />
    <button
      class="plain"
      aria-label="Change the color of {title}'s label"
      data-tip="Change the color"
      on.click={on.write(Label { ..label, tape: label.tape.next() })}
    >
      <Icon name={icons.paintbrush}/>
    </button>
  </div>
}

view JarStatus(clutch: Clutch) {
  live young = odds.of_young(keeper.records, clutch.parents())

  <p class="jar-status">
    if clutch.coil is some(coil) {
      <CoilBadge coil={coil}/>
      if not keeper.is_own_chart {
        <span class="chance">"LL: {words.chance_of_two_lefts(@young)}"</span>
      }
    } else {
      <span class="dim">"Hatches next week"</span>
    }
  </p>
}

// It's one button at every stage, so that it keeps the focus as the clutch grows.
view Care(id: ClutchId, brood: Brood, title: Str) {
  live move = if brood.is_grown { Move.lift(id) } else { Move.feed(id) }
  live caption = match keeper.game.refusal(@move) {
    some(:not_hungry) => "Growing"
    some(:no_leaves) => "No lettuce"
    some(:tank_is_full) => "Tank is full"
    else => if brood.is_grown { "Lift one out" } else { "Feed {brood.meals}/{meals_to_grow}" }
  }

  <button
    class="lamp small"
    aria-label="{@caption}: {title}"
    disabled={not keeper.can(@move)}
    on.click={keeper.play(@move)}
  >
    {@caption}
  </button>
}
