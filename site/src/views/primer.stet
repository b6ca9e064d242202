// The rules, with two make-believe snails to try them on.
import ../rules/genes { Pair, outcomes }
import ../rules/looks { Look }
import ../rules/tank
import ./badges { Bead, CoilBadge }
import ./snail { Shell }

pub view Primer() {
  var pip = Pair.both_left
  var dot = Pair.one_of_each

  <div class="primer">
    <p>
      "A snail gets one gene from each parent, but "
      <strong>"its shell follows its mother's pair."</strong>
      " If she has an R, all her eggs coil right. If she has two L genes, they all coil left. "
      "Each partner is the mother of one clutch. Try it with these two:"
    </p>
    <div class="couple">
      <Parent name="Pip" pair={edit @pip} partner={@dot}/>
      <Parent name="Dot" pair={edit @dot} partner={@pip}/>
    </div>
    <ul>
      <li>"Only snails that coil the same way will mate, and each once a week."</li>
      <li>
        "Eggs hatch the week after they go in a jar. Eggs that are put outside prove nothing."
      </li>
      <li>
        "Hatchlings can join the tank the week after they've had {tank.meals_to_grow} leaves. "
        "You get {tank.leaves_a_week} leaves a week."
      </li>
      <li>"A colored gene is proved. The percentages are only odds."</li>
      <li>"A clutch's tag on the chart opens its entry, with its parents and how it hatched."</li>
    </ul>
    <Keeping/>
  </div>
}

view Keeping() {
  <h3>"Keeping the chart yourself"</h3>
  <p>
    "Turn on “I keep the chart” before you do anything in a tank. The chart is then blank, with no "
    "odds and no hints. If you turn it off partway, the page keeps the chart for the rest of that game."
  </p>
  <ul>
    <li>
      <strong>"Ink."</strong>
      " In any snail's entry, claim an R, an L or two Ls. It's inked if the clutches that you've seen "
      "hatch prove it. You needn't ink the steps first."
    </li>
    <li>
      <strong>"Whole clutches."</strong>
      " Once you've lifted a snail, its clutch's entry can claim a gene for them all. That has to be "
      "proved of any still in the jar too, and they then come out inked."
    </li>
    <li>
      <strong>"Blots."</strong>
      " Any other claim is a blot, even if it happens to be true. The chart then shows a what-if, in "
      "squares: one way for every hatching to fit while your claim is false."
    </li>
    <li>
      <strong>"Pencil."</strong>
      " A guess is free and never checked, though ink that contradicts it erases it. Undo takes back "
      "ink and pencil within the week, but nothing takes back a blot."
    </li>
    <li>
      <strong>"The score"</strong>
      " counts the genes that can be proved, dead ends included, and two Ls are two. Pair Lefty with "
      "all of them inked and no blot, and the tank earns a Clean chart badge."
    </li>
  </ul>
}

view Parent(name: Str, edit pair: Pair, partner: Pair) {
  live coil = @pair.genes.coil_of_young()

  <div class="parent" role="group" aria-label="{name} as mother">
    <div class="choice">
      <strong>{name}</strong>
      <div class="segmented">
        for option in Pair.all {
          <button
            class="small"
            aria-label="{name} has {option.letters}"
            aria-pressed={@pair == option}
            on.click={@pair = option}
          >
            {option.letters}
          </button>
        }
      </div>
    </div>
    <div class="young">
      for i, egg in outcomes(@pair.genes, partner.genes) key i {
        <div>
          <svg viewBox="-40 -36 80 72" aria-hidden="true"><Shell coil={@coil} look={Look {}}/></svg>
          <span class="pair"><Bead gene={egg.from_mother}/><Bead gene={egg.from_father}/></span>
        </div>
      }
    </div>
    <p class="verdict">"{name}'s clutch " <CoilBadge coil={@coil}/></p>
  </div>
}
