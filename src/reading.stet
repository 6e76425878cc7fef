// Says in plain English what was counted, so that staff can compare it with the prescription.
import ./amounts { Amount }
import ./directions { Dose, Step }
import ./phrases { Place }
import ./products { Unit }

pub fn of_steps(steps: [Step], unit: Unit) -> Text {
  steps.map(step => of_step(step, unit)).join(", then ")
}

// The number alone: a decimal if it's measured out, and otherwise a fraction.
pub fn number(amount: Amount, unit: Unit) -> Text {
  if unit.is_measured { amounts.as_decimal(amount) } else { amounts.as_fraction(amount) }
}

fn of_step(step: Step, unit: Unit) -> Text {
  first = step.doses[0]
  var pieces = List<Text>()
  if first.time is none {
    // Doses that have no times of day are all the same.
    pieces = [of_dose(first, unit), how_often(step)] + first.advice
  } else {
    timed = step.doses.map(dose => ([of_dose(dose, unit)] + dose.advice).join(" "))
    pieces = [timed.join(" and "), "every {period(step.every_days)}"]
  }

  if step.days is some(days) { pieces.push("for {days.with_noun("day", "days")}") }
  pieces.join(" ")
}

fn of_dose(dose: Dose, unit: Unit) -> Text {
  is_plural = if unit.is_measured {
    dose.amount != amounts.whole(1)
  } else {
    dose.amount > amounts.whole(1)
  }

  var text = "{number(dose.amount, unit)} {if is_plural { unit.plural } else { unit.singular }}"
  if dose.weight is some(weight) { text = "{weight} ({text})" }
  if dose.place is some(place) { text.add(" {of_place(place)}") }
  if dose.time is some(time) { text.add(" {time.words}") }
  text
}

fn of_place(place: Place) -> Text {
  if place.side is :each { "in each {place.site}" } else { "in the {place.side} {place.site}" }
}

fn how_often(step: Step) -> Text {
  if step.hours_apart is some(hours) { return "every {hours.with_noun("hour", "hours")}" }
  match step.doses.size {
    1 if step.every_days == 1 => "once a day"
    1 => "once every {period(step.every_days)}"
    2 => "twice a day"
    else => "{step.doses.size} times a day"
  }
}

fn period(days: Int) -> Text {
  if days == 1 { "day" } else { "{days} days" }
}
