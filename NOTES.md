# Notes

## Open questions about the spec
- **Should a line break before "and" or a comma be a space, as a dot there is?** For now it may be a full
  stop, since rule 12 comes first. So "1 every morning", with "and 2 at night for 3 days" on the next line, is
  referred.
- **Does a time of day run into the next dose across a full stop?** For now it doesn't, so "Take 1 morning and
  noon. Take 2 at night" is read. With a comma or a line break there, it's referred.

## What must always hold
1. Directions with an unknown word or two possible meanings go to a pharmacist, and get no quantity.
2. The quantity is exactly the doses in the schedule. No fraction of a tablet is rounded, and no
   tablet is split in a way that a pharmacist hasn't allowed.
3. The packs always cover the schedule, after what's counted from stock on hand, so the patient never
   runs out.
4. No dose is counted from a pack that's past its expiry after opening, in the quantity or in the
   days covered. That includes a pack that the patient already has.
5. No other combination of packs covers that part of the schedule with less waste.
6. Only a pharmacist changes a product or an abbreviation, or answers a referral.
7. An answer that was given is never changed afterward, even by a change of strength, and all that's
   been saved still opens.
8. A weight becomes a dose only by that product's own strength, exactly and never rounded, whatever
   abbreviations have been saved. It's never taken as a number of tablets. Only the spellings under
   Weights are weights.
9. Directions with no weight and no divided doses get the same answer whatever the product's strength,
   and the rules for weights, their brackets and divided doses play no part in it.
10. The same stock is never counted twice: `from_on_hand` and what's used from the new packs add up to
    exactly the quantity.
11. A submission with no `on_hand` gets an answer in which stock on hand plays no part, and isn't shown.
12. A line break never gets a quantity where a full stop would leave it open which dose some words are for.
    Inside a phrase or a saved abbreviation it's a space, as a dot is.
13. Stock that was sent for one unit or strength is never counted as another.
14. Stock on hand is never counted for a product that expires once it's opened.

## Other rules
Directions
- These are referred as having two meanings: a second dose after a frequency or a length with no
  "then", a daily dose followed by several times of day, "twice a week", hours that don't divide into
  days, a step that ends between its doses when another follows, and a length that may be part of a
  cycle, as in "for 5 days a week" or "weekly for 3 days".
- A range, such as "1-2 tablets" or "q4-6h", is referred. "As needed" is counted as if every dose is
  taken, so its days covered are a minimum.
- These have their usual reading, and aren't referred:
  - "2 1/2 tablets" isn't two halves, and "x ii d" is 2 days and not "xii".
  - "1 qhs ac" is one dose a day, and not one at each meal.
  - In "1 in the morning and 6 in the evening", the 6 is a dose and not an hour.
  - In "1 qam and 1 qhs prn x 5 d", both doses stop after 5 days.
- Times of day for one dose go in the day's order, with "and" before the last, and nothing else
  between them but punctuation or a verb. So "1 ac and qhs" and "1 daily and at night" are referred.
  Bedtime is night.
- A dose with several times of day is referred if "per day" or "a day" follows them, before any other dose,
  as in "2 morning and night per day". "Daily", "every day" and "each day" there mean a dose at each time.
- Advice that names a meal, ahead of any time of day but the morning, is referred unless "once daily"
  or the like has been said. So "1 ac qhs" is referred, and "1 at night with food" isn't.
- Advice that names a meal, ahead of "daily", "every day" or the like, is referred unless the step says
  how many times a day or at what time. So "1 ac daily" is referred, and "1 daily ac", "1 ac qd" and
  "1 ac every morning" aren't. Nor is "10 units ac every other day", which is one dose on each dosing day.
- A time of day with "every week" or "every other week" is referred, as it may be for all seven days.
  "Weekly", "once a week" and "every 2 weeks" have one dosing day.
- A length after several doses is for all of them. It's referred if a full stop or a verb comes just
  ahead of a later dose's number, as in "1 every morning. Take 2 at night for 3 days".
- A further time of day, after its dose's first time or frequency, is referred in two cases:
  - It runs into the step's next dose, with no "and" or full stop between them, and either punctuation sets
    it off from its own dose or the next has a verb, as in "1 every morning, and every evening 2 at bedtime".
    A comma between two earlier times doesn't set it off, so "1 morning, noon and evening, 2 at night" is read.
  - A verb or a full stop comes between it and that first time or frequency, and a length comes later in the
    step, as in "Take 1 daily. Take at night for 3 days". A semicolon always counts as a full stop.
- Advice, a side or "as needed" is for the dose before it. It's referred if punctuation sets it off so
  that it may lead into the next, as in "1 every morning. If needed, 2 at night".
- A step is referred if it has a comma or full stop anywhere after a daily frequency, and both a time
  of day and "as needed" come after that, as in "1 qd, qhs prn". Any frequency that has a dose every day
  is daily, so "bid" and "q12h" are too. "1 qod, at night prn" is one dose on each dosing day, and so is
  "1 qhs, qd prn", whose time comes first.
- A dot after a single letter may also be a full stop, unless "and" or a comma follows it. Directions
  are referred if a full stop at any one such dot would leave it open which dose or step some words are
  for, as in "1 q.a.m. 2 q.h.s. x 3 d". A dot inside a phrase or an abbreviation, as in "q. 6 h", isn't
  a full stop.
- A line break is treated as such a dot is, but may be a full stop even before "and" or a comma. It's any of
  LF, CR, a vertical tab, a form feed, U+0085, U+2028 and U+2029. Where it leaves nothing open, it's a space.
- Numbers that are easily misread are unknown words: ".5", "05", "1,5", "1.000", and fractions other
  than halves, thirds and quarters. So are "month", "am" and "pm". A pharmacist can define any of
  them, as in "1 month" for "28 days".
- A number needs its unit where it may not be a dose: "12 noon", "6.00", "6 pm", "3 weekly",
  "3 monthly" and "2. Take…" are referred. That still holds once "pm" or "monthly" has been saved by itself
  as directions. Saved as advice, or in longer shorthand such as "pm daily", it leaves the number as a dose.
- A whole number and a fraction are one dose only in digits ("2 1/2") or with "and". "Two 1/2" and
  "ii 1/2" are referred, as they may be two halves.
- A one-letter abbreviation after another lone letter is referred, as in "q i d" or "a. d.", unless a
  number follows it, as in "i q8h". A pharmacist can define the whole, such as "q i d".
- Each step needs its own dose and frequency. A dose in ml or units has to say so, and can have two
  decimal places.
- "Both eyes" is a dose in each, even of a weight or a day's total. A dose with no side takes that of the
  earlier doses, if they and the rest of its step agree.
- Day 1 is a whole day, and each step's first day is a dosing day.
- Directions that end are referred if `supply_days` is sent and differs from their length. So are
  those whose endless last step wouldn't begin within the days to supply.

Weights
- A dose may be in mg, mcg, g, milligram, microgram or gram. Ug, µg (with either mu), mgm, gm, kg and
  kilogram are weights too, but are always referred. Any of them may have a final "s".
- A weight's number is a whole number or a decimal, and may have three places only after "0.". So
  "0.125 mg" is read, and "1.250 mg", ".125 mg" and "1/2 mg" are referred. So is a weight that's joined
  to a symbol, as in "mg/day", other than the brackets of a dose that's given both ways.
- Directions with a weight are referred if the product has no strength, if a dose can't be given exactly
  in the pieces allowed or in hundredths of a ml, or if another dose has no unit.
- A weight given alone is referred if it comes to over 100 ml, or over 20 of anything else, since mg and
  mcg may have been confused. That's for one dose on one side, after a day's total has been divided.
- "2 tablets (10 mg)" and "10 mg (2 tablets)" are one dose, if the unit is named and the weight is
  exactly that of the whole dose. Any other pairing is referred. Other brackets are part of the words
  that they touch, which a pharmacist can define, as in "tablet(s)" or "(with food)".
- The reading gives such a dose as "7.5 mg (1 1/2 tablets)", in the weight's own unit. The schedule and
  the quantities are in the product's unit.
- A weight is written back in digits and as mg, mcg or g, so a strength of "2.50 Milligrams" is listed as
  "2.5 mg".
- Shorthand that has a weight gets 400, and so does a meaning that stands for directions. Any such
  shorthand that's already saved isn't used, and can still be listed and deleted. Nor is an abbreviation
  used where it would take in a weight's number, as one for "0.125" would in "0.125 mg".
- An abbreviation can't be a weight's number, so "ii mg" is referred.
- "Per m2", "per lb" and "per kilo" aren't weights, but unknown words that a pharmacist can define. If
  one is saved as advice, the weight before it is read as the whole dose.

Divided doses
- "Daily in 3 divided doses" makes the dose before it, in any unit, a day's total for each side. "A day" and
  "per day" work as "daily" does, and the number is from 2 to 24. It's read as an equal share, "3 times daily".
- Nothing may come between "daily" and "in 3 divided doses", not even a comma. Other wordings, such as
  "every day in 3 divided doses" and "in 3 divided doses daily", are referred too.
- It's referred if the share couldn't be written exactly in the same unit, as a quarter of "4.5 g"
  couldn't, or if the step has a time of day or another frequency.
- Shorthand that has "divided doses" gets 400, and no abbreviation is used where it would take in part of
  that pair. Apart, "divided" and "doses" are unknown words that a pharmacist can define.

Supply
- Directions whose last step has no end are supplied for the `supply_days` that the technician sends,
  or else the product's `usual_supply_days`, which is 28 unless a pharmacist sets it.
- The day on which a pack is opened counts toward its life, so one that lasts 28 days and is opened on
  day 1 isn't used after day 28. An unopened pack never expires.
- A pack is never broken to dispense an exact count. To allow that, a pharmacist lists one that holds 1.
- Packs are used one at a time, in the order of `openings`, and a dose may come from two of them.
- Stock on hand is used up first, and the first new pack is opened on the day that it's first needed.
  The reading, the schedule and the quantity are still for the whole course.
- `waste` is all that the new packs hold beyond the part of the quantity that they supply, so spare stock
  on hand isn't waste. A tie on waste goes to the fewest packs.
- A course that ends covers only its own days. One with no end also covers the further days whose
  doses all come from what's left in the last pack, before that expires. If no pack is dispensed, they
  come from what's left on hand.
- A supply is referred as too large past 730 days, 24 doses a day, 1,000 new packs or a quantity of
  100,000 units, however much is on hand. So is one with too many ways to combine its packs, which takes
  over 5,000 ml or units in doses finer than a quarter, from packs that expire.

Records
- An abbreviation ignores the case of A to Z and the dots of "b.i.d.", has up to 6 words, and can't redefine
  plain words. That rules out "o.n." and "a.s.", which are read as "on" and "as". They're referred unless
  that word fits, as it does in "1 o.n. alternate days", which loses its "at night". The longest
  match is used, and two that overlap are referred.
- Saving a product with two packs of the same name gets 400, ignoring case and spaces at either end.
  One that's already saved keeps working, but needs new names before it can be saved again.
- A referral is answered once. A pharmacist's new directions are calculated with the product as it is
  then, and get 422 if they're still in doubt. They keep the technician's `supply_days` and `on_hand`,
  unless that one is sent again, or sent as null. After a null, neither the review nor the supply shows
  stock on hand, though the submission still does.
- A clarification gets 422, and the referral keeps waiting, if it leaves out `on_hand` when the technician's
  is above 0 and the product's unit or strength isn't what it was then. A strength that's only written another
  way, as "5000 mcg" for "5 mg", is the same. Removing one is a change. Giving one to a product that had none
  isn't, but any change after that is, even one that's undone, and so is deleting the product then. A referral
  that was saved without its unit and strength, by an earlier build, counts as changed.
- A submission with any other field, such as a patient's name, gets 400. Directions are saved as they
  were typed and are never logged. A pharmacist can delete a referral that's still waiting,
  though its text can stay in the store's files for a day. Once it's answered, nothing in it can be
  removed, even a patient's name.
- A product has up to 20 packs, which hold whole numbers of units, and directions have up to 2,000
  bytes. Answers are kept for good.
- Nobody can sign up. An admin comes from the settings, and can't be removed, even by changing those.
