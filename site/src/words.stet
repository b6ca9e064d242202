// The page's sentences that depend on the state of the game.
import ./rules/game { Refusal }
import ./rules/looks { name_of }
import ./rules/odds { Odds, percent }

pub fn refusal(reason: Refusal) -> Text {
  match reason {
    :not_there => "That's no longer there."
    :same_snail => "It takes two."
    :different_coils => "Their shells are mirror images, so they can't mate."
    :has_paired(id) => "{name_of(id)} has already paired this week."
    :eggs_in_soil => "There are still eggs in the soil."
    :no_free_jar => "Every jar is taken."
    :not_hungry => "That clutch isn't hungry."
    :no_leaves => "No lettuce until next week."
    :not_grown => "They're too small to lift out."
    :tank_is_full => "The tank is full."
    :lefty_stays => "Lefty stays."
    :has_collected => "You've searched the garden this week."
  }
}

pub fn chance_of_two_lefts(found: Odds?) -> Text {
  found.map(odds => percent(odds.two_lefts)) else "too tangled to say"
}
