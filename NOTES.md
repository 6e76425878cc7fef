# Notes

## What must always hold
1. Directions with an unknown word or two possible meanings go to a pharmacist, and get no quantity.
2. The quantity is exactly the doses in the schedule. No fraction of a tablet is rounded, and no
   tablet is split in a way that a pharmacist hasn't allowed.
3. The packs always cover the schedule, after what's counted from stock on hand, and no stock is counted
   twice: `from_on_hand` and what's used from the new packs add up to exactly the quantity.
4. No dose is counted from a pack that's past its expiry after opening, in the quantity or in the
   days covered. So stock on hand is never counted for a product that expires once it's opened.
5. No other combination of packs covers what's left after stock on hand with less waste.
6. Only a pharmacist changes a product or an abbreviation, or answers a referral.
7. An answer that was given is never changed afterward, and all that's been saved still opens.
8. A weight becomes a dose only by that product's own strength, exactly and never rounded, whatever
   abbreviations have been saved. It's never taken as a number of tablets. Only the spellings under
   Weights are weights.
9. Directions with no weight and no divided doses get the same answer whatever the product's strength.
10. A submission with no `on_hand` gets an answer in which stock on hand plays no part, and isn't shown.
11. A line break never gets a quantity where a full stop would leave it open which dose some words are for,
    unless it's inside a phrase or a saved abbreviation.
12. Stock that was sent for one unit or strength is never counted as another.

## Other rules
These add to SPEC.md and README.md. Each heading names the files in src/ that have its code.

### Words and numbers (words.stet, phrases.stet)
- Numbers that are easily misread are unknown words: ".5", "05", "1,5", "1.000", and fractions other
  than halves, thirds and quarters. So are "month", "am" and "pm". A pharmacist can define any of
  them, as in "1 month" for "28 days".
- A number needs its unit where it may not be a dose: "12 noon", "6.00", "6 pm", "3 weekly",
  "3 monthly" and "2. Take…" are referred. That holds even if "pm" or "monthly" has been saved by itself
  as directions, but not if it's advice or in longer shorthand. In "1 in the morning and 6 in the evening",
  the 6 is a dose and not an hour.
- A whole number and a fraction are one dose only in digits ("2 1/2") or with "and". "Two 1/2" and
  "ii 1/2" are referred, as they may be two halves. "x ii d" is 2 days, and not "xii".
- A range, such as "1-2 tablets" or "q4-6h", is referred.

### Abbreviations (abbreviations.stet, expansions.stet)
- An abbreviation ignores the case of A to Z and the dots of "b.i.d.", has up to 6 words, and can't redefine
  plain words. That rules out "o.n." and "a.s.", which are read as "on" and "as", and are referred unless
  that word fits. The longest match is used, and two that overlap are referred.
- A one-letter abbreviation after another lone letter is referred, as in "q i d" or "a. d.", unless a
  number follows it, as in "i q8h". A pharmacist can define the whole, such as "q i d".
- Shorthand that has a weight or "divided doses" gets 400, and so does a meaning that stands for directions
  with either. Any such shorthand that's already saved isn't used, and can still be listed and deleted. Nor
  is an abbreviation used where it would take in part of either, as one for "0.125" would in "0.125 mg".
- "Divided" or "doses" by itself is an unknown word that a pharmacist can define. So are "per m2", "per lb" and
  "per kilo", which aren't weights.
- A new server starts with some 45 common abbreviations, and one that a pharmacist removes stays removed.

### Punctuation (punctuation.stet, and `group` in phrases.stet)
A semicolon always counts as a full stop.
- A dot after a single letter may also be a full stop, unless "and" or a comma follows it. A line break may be
  one even then. Directions are referred if a full stop at any one such place would leave it open which dose
  or step some words are for, as in "1 q.a.m. 2 q.h.s. x 3 d". Otherwise it's a space, as it always is inside a
  phrase or an abbreviation, such as "q. 6 h". A line break is any of LF, CR, a vertical tab, a form feed,
  U+0085, U+2028 and U+2029.
- A length after several doses is for all of them, but is referred if it may be for a later sentence alone.
  That's so if a full stop or a verb comes just ahead of a later dose's number, as in "1 every morning. Take 2
  at night for 3 days", or between a dose's first time or frequency and a further time of day.
- Advice, a side or "as needed" is for the dose before it. It's referred if punctuation sets it off so
  that it may lead into the next dose, as in "1 every morning. If needed, 2 at night". So is an "as needed"
  that may lead into the next step.
- A step is referred if it has a comma or full stop anywhere after a daily frequency, and both a time
  of day and "as needed" come after that, as in "1 qd, qhs prn". Any frequency that has a dose every day
  is daily, so "bid" and "q12h" are too. "1 qod, at night prn" is one dose on each dosing day.
- A further time of day doesn't run into the next dose across a full stop, so "Take 1 morning and noon. Take 2
  at night" is read. With a comma or a line break there, it's referred. A comma between two earlier times
  doesn't set the last one off, so "1 morning, noon and evening, 2 at night" is read.

### Steps (directions.stet, schedule.stet)
- Each step needs its own dose and frequency. A dose in ml or units has to say so, and can have two
  decimal places.
- These are referred as having two meanings: a second dose after a frequency or a length with no
  "then", a daily dose followed by several times of day, "twice a week", hours that don't divide into
  days, a step that ends between its doses when another follows, and a length that may be part of a
  cycle, as in "for 5 days a week" or "weekly for 3 days".
- Times of day for one dose go in the day's order, with "and" before the last, and nothing else
  between them but punctuation or a verb. So "1 ac and qhs" and "1 daily and at night" are referred.
  Bedtime is night.
- Advice that names a meal is referred if it's ahead of "daily", "every day" or the like in a step with no time
  of day ("1 ac daily"), or ahead of a dose's first time of day ("1 ac qhs"). It isn't if that time is the
  morning, or if "once daily" or the like has been said ("1 ac qd"). "10 units ac every other day" is one dose
  on each dosing day.
- A time of day with "every week" or "every other week" is referred, as it may be for all seven days.
  "Weekly", "once a week" and "every 2 weeks" have one dosing day.
- "Both eyes" is a dose in each. A dose with no side takes that of the earlier doses, if they and the rest
  of its step agree.
- Day 1 is a whole day, and each step's first day is a dosing day.
- "As needed" is counted as if every dose is taken, so its days covered are a minimum.

### Weights (weights.stet, measures.stet, brackets.stet)
- A dose may be in mg, mcg, g, milligram, microgram or gram. Ug, µg (with either mu), mgm, gm, kg and
  kilogram are weights too, but are always referred. Any of them may have a final "s".
- A weight's number is a whole number or a decimal, and may have three places only after "0.". So
  "0.125 mg" is read, and "1.250 mg", ".125 mg", "1/2 mg" and "ii mg" are referred. So is a weight that's
  joined to a symbol, as in "mg/day", other than the brackets of a dose that's given both ways.
- Directions with a weight are referred if a dose can't be given exactly in the pieces allowed or in
  hundredths of a ml, or if another dose has no unit.
- A weight given alone is referred if it comes to over 100 ml, or over 20 of anything else, since mg and
  mcg may have been confused. That's for one dose on one side, after a day's total has been divided.
- "2 tablets (10 mg)" and "10 mg (2 tablets)" are one dose, if the unit is named and the weight is
  exactly that of the whole dose. Any other pairing is referred. Other brackets are part of the words
  that they touch, which a pharmacist can define, as in "tablet(s)" or "(with food)".
- The reading gives such a dose as "7.5 mg (1 1/2 tablets)", in the weight's own unit. The schedule and
  the quantities are in the product's unit.
- A weight is written back in digits and as mg, mcg or g, so a strength of "2.50 Milligrams" is listed as
  "2.5 mg".

### Divided doses (phrases.stet, directions.stet, measures.stet)
- "Daily in 3 divided doses" makes the dose before it, in any unit, a day's total. "A day" and "per day" work
  as "daily" does, and the number is from 2 to 24. It's read as an equal share, "3 times daily".
- Nothing may come between "daily" and "in 3 divided doses", not even a comma. Other wordings, such as
  "every day in 3 divided doses" and "in 3 divided doses daily", are referred too.
- It's referred if the share couldn't be written exactly in the same unit, as a quarter of "4.5 g"
  couldn't, or if the step has a time of day or another frequency.

### Supply (schedule.stet, calculator.stet, packs.stet, coverage.stet)
- Directions whose last step has no end are supplied for the `supply_days` that the technician sends,
  or else the product's `usual_supply_days`. They're referred if that step wouldn't begin within those days.
  Directions that end are referred if `supply_days` is sent and differs from their length.
- The day on which a pack is opened counts toward its life, so one that lasts 28 days and is opened on
  day 1 isn't used after day 28. An unopened pack never expires.
- A pack is never broken to dispense an exact count. To allow that, a pharmacist lists one that holds 1.
- Stock on hand is used up first. Then packs are used one at a time, in the order of `openings`, and the first
  is opened on the day that it's first needed. A dose may come from two of them. The reading, the schedule and
  the quantity are for the whole course.
- `waste` is all that the new packs hold beyond the part of the quantity that they supply, so spare stock
  on hand isn't waste. A tie on waste goes to the fewest packs.
- A course that ends covers only its own days. One with no end also covers the further days whose
  doses all come from what's left in the last pack, before that expires. If no pack is dispensed, they
  come from what's left on hand.
- A supply is referred as too large past 730 days, 24 doses a day, 1,000 new packs or a quantity of
  100,000 units, however much is on hand. So is one with too many ways to combine its packs, which takes
  over 5,000 ml or units in doses finer than a quarter, from packs that expire.

### Referrals (referral_routes.stet, stock.stet)
- A referral is answered once. A pharmacist's new directions are calculated with the product as it is
  then, and get 422 if they're still in doubt or it has been deleted. They keep the technician's `supply_days`
  and `on_hand`, unless that one is sent again, or sent as null. After a null, neither the review nor the supply
  shows stock on hand, though the submission still does.
- For rule 12, a strength that's only written another way, as "5000 mcg" for "5 mg", is the same. Removing one is
  a change. If the product had none when it was referred, any change after its first strength counts, even one
  that's undone, and so does deleting the product then. A referral that an earlier build saved without its unit
  and strength counts as changed. Stock of 0 is always kept, and a referral whose stock is refused keeps waiting.
- A referral that's still waiting can be deleted, though its text can stay in the store's files for a day.

### Records (calculations.stet, products.stet)
- A submission with a field that README.md doesn't list, such as a patient's name, gets 400. Directions are
  saved as they were typed and are never logged. Answers are kept for good.
- Directions have 1 to 2,000 bytes, `supply_days` is from 1 to 730, `on_hand` is a whole number from 0 to
  100,000, and a list's `limit` is from 1 to 200. Any other gets 400.
- A product has up to 20 packs, which hold whole numbers of units. A strength's `per` is from 1 to 1,000, and
  can only be over 1 for ml. Patches and units can't have a strength.
- Saving a product with two packs of the same name gets 400, ignoring case and spaces at either end.
  One that's already saved keeps working, but needs new names before it can be saved again.
