// Everything that's decided for one catch mix, or one stage of it. Its sheets are written from
// this.
import codec
import sha256
import ./forecast { Amount, Forecast }
import ./grader { Chute, Grader, Setting, is_labeled_from, takes }
import ./notation
import ./search
import ./shortage { Unserved }
import ./trip { Mix, Order, Trip, other_species }
import ./weights { Range, is_in, is_on_steps }

pub type Setup {
  // In a stage, this has just the orders that aren't filled.
  pub readonly trip: Trip,
  pub readonly mix: Mix,
  // Stages are numbered from 1. This is none if the mix isn't planned in stages.
  pub readonly stage: Int?,
  pub readonly forecast: Forecast,
  pub readonly grader: Grader,
  // The grader's whole program, by species as they're listed, and last for any other.
  pub readonly settings: List<Setting>,
  pub readonly unserved: List<Unserved>,
  // This is on every sheet and label, so that the crew can spot a card from another setup.
  pub readonly code: Text,
}
  // Every weight of every species has exactly one setting, and no other species has any.
  claim sends_each_fish_once(@settings, @trip.species + [other_species])
  // A setting names a chute exactly when that chute's card lists its fish, or else the leftovers.
  claim every setting in @settings { agrees_with_cards(setting, @grader) }
  claim every chute in @grader.chutes { @trip.species.has(chute.species) }
  // Every limit in the settings and on the cards can be keyed in as it stands.
  claim every setting in @settings { is_on_steps(setting.range, @trip.step) }
  claim every chute in @grader.chutes { is_on_steps(chute.range, @trip.step) }
  // The chutes, their labels and the shortages are all those of this trip.
  claim @grader.leftovers_chute == @trip.chutes
  claim every chute in @grader.chutes { is_labeled_from(chute, @trip.orders) }
  claim @unserved == shortage.find_unserved(@trip, @mix, @forecast, @grader)

spec fn sends_each_fish_once(settings: [Setting], species: [Text]) -> Bool {
  every name: Text {
    every grams: Int {
      settings.count(setting => setting.species == name and is_in(grams, setting.range))
        == if species.has(name) and grams >= 0 { 1 } else { 0 }
    }
  }
}

spec fn agrees_with_cards(setting: Setting, grader: Grader) -> Bool {
  (setting.chute == grader.leftovers_chute or 1 <= setting.chute <= grader.chutes.size)
    and every chute in grader.chutes {
      every grams: Int {
        if is_in(grams, setting.range) {
          (setting.chute == chute.number) == takes(chute, setting.species, grams)
        }
      }
    }
}

fn all_settings(trip: Trip, grader: Grader) -> List<Setting> {
  claim sends_each_fish_once(result, trip.species + [other_species])
  claim every setting in result { agrees_with_cards(setting, grader) }
  claim if grader.chutes.all(chute => is_on_steps(chute.range, trip.step)) {
    result.all(setting => is_on_steps(setting.range, trip.step))
  }

  names = trip.species + [other_species]
  var settings = List<Setting>()
  for index, name in names {
    invariant sends_each_fish_once(settings, names[..index])

    settings += grader.settings(name)
  }

  settings
}

// The code changes when any fish would go to another chute or get another label.
fn code_for(grader: Grader) -> Text {
  var lines: List<Text> = ["{grader.leftovers_chute}"]
  for chute in grader.chutes {
    lines.push("{chute.number}|{chute.species}|{notation.range_text(chute.range)}")
    for order in chute.labels { lines.push("|{order.name}|{order.buyer}|{order.product()}") }
  }

  codec.hex(sha256.sha256(lines.join("\n"))[..3]).upper_ascii()
}

pub fn Setup.new(trip: Trip, mix: Mix, stage: Int? = none) -> Setup {
  claim result.trip == trip and result.mix == mix and result.stage == stage

  grader = Grader(trip, search.best_spans(trip, mix, trip.chutes - 1))
  expected = Forecast(mix)
  Setup {
    trip,
    mix,
    stage,
    forecast: expected,
    grader,
    settings: all_settings(trip, grader),
    unserved: shortage.find_unserved(trip, mix, expected, grader),
    code: code_for(grader),
  }
}

// Returns a title such as "winter, stage 2, setup 4C02C2".
pub fn Setup.title(self) -> Text {
  stage = if @stage is some(number) { ", stage {number}" } else { "" }
  "{@mix.name}{stage}, setup {@code}"
}

// Returns how much of the expected catch goes to these chutes.
pub fn Setup.amount_on(self, chutes: [Chute]) -> Amount {
  forecast.total(chutes.map(chute => @forecast.amount(chute.species, chute.range)))
}

// Returns how much of the expected catch this setting sends.
pub fn Setup.amount_for(self, setting: Setting) -> Amount {
  if setting.species == other_species { return @forecast.unlisted() }
  @forecast.amount(setting.species, setting.range)
}

// Returns the order's First share.
pub fn Setup.first_call(self, order: Order) -> Amount {
  @amount_on(@grader.chutes.filter(chute => chute.labels[0] == order))
}

// Nobody is blamed unfairly. A rival chute takes a fish that the unserved buyer would refuse, and
// an order that got the last chute has a chute.
pub proof fn blame_is_fair(setup: Setup) {
  claim every unserved in setup.unserved {
    if unserved.cause is :crowded_out(rivals, _) {
      every chute in rivals {
        setup.grader.chutes.has(chute)
          and not grader.fits(unserved.order, chute.species, chute.range)
      }
    }
  }

  claim every unserved in setup.unserved {
    if unserved.cause is :crowded_out(_, last_served) {
      every order in last_served {
        order != unserved.order and setup.grader.chutes.any(chute => chute.labels.has(order))
      }
    }
  }
}

// The step is blamed exactly when the buyer would refuse a fish of every range that can be set.
pub proof fn step_is_blamed_fairly(setup: Setup) {
  claim every unserved in setup.unserved {
    (unserved.cause is :too_narrow) != any range: Range {
      is_on_steps(range, setup.trip.step)
        and grader.fits(unserved.order, unserved.order.species, range)
    }
  }
}
