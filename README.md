# Prescription Quantity Calculator
An HTTP service for one pharmacy. A technician sends a product and its dosing directions, and gets a
plain reading, a daily schedule, the quantity, the days covered and the packs with the least waste.
Directions that are in any doubt go to a pharmacist, with no quantity. NOTES.md has the finer rules.

Wording with two meanings can still slip through, so **staff should compare the reading with the
prescription.** And **a pharmacist should check the starting abbreviations before the service is used**
(`GET /abbreviations?limit=200`). "What can still go wrong", below, says what to look for.

## Running it
    stet build
    ADMIN_NAME=boss ADMIN_PASSWORD='a long password' tmp/main

It listens on 127.0.0.1:8080 (`HOST`, `PORT`), and saves to data/ (`DATA`), all of which it also keeps
in memory. In another shell, log in, save a product and submit some directions:

    token=$(curl -s 127.0.0.1:8080/login -d 'name=boss&password=a+long+password' |
      sed 's/.*"token":"\([^"]*\)".*/\1/')
    api() { curl -s -X "$1" "127.0.0.1:8080$2" -H "Authorization: Bearer $token" \
      -H 'Content-Type: application/json' -d "$3"; }

    api PUT /products/pred5 '{"name": "Prednisolone 5 mg", "unit": "tablet", "split": "halves",
      "strength": {"weight": "5 mg"},
      "packs": [{"name": "box of 28", "holds": 28}, {"name": "box of 50", "holds": 50}]}'
    api POST /calculations '{"product": "pred5",
      "directions": "two tablets twice daily for five days, then one daily"}'

The answer has `"status": "calculated"`, and this `supply`. Amounts are text, such as `"7 1/2"`.

    {"product_name": "Prednisolone 5 mg", "strength": {"weight": "5 mg", "per": 1},
     "reading": "2 tablets twice a day for 5 days, then 1 tablet once a day",
     "unit": "tablet", "quantity": "43", "dispensed": "50", "waste": "7", "days_covered": 35,
     "packs": [{"name": "box of 50", "holds": 50, "count": 1}],
     "openings": [{"pack": "box of 50", "open_on_day": 1, "used": "43"}],
     "schedule": [{"day": 1, "total": "4", "doses": [{"amount": "2"}, {"amount": "2"}]}, …]}

Since the product has a strength, a dose can be a weight. `"directions": "7.5 mg daily for 3 days"` gets:

    {"reading": "7.5 mg (1 1/2 tablets) once a day for 3 days", "unit": "tablet", "quantity": "4 1/2", …}

If the patient already has some, send that as `on_hand`. They use it up first, and the packs are for the rest:

    api POST /calculations '{"product": "pred5", "directions": "1 daily", "supply_days": 30, "on_hand": 10}'

    {"quantity": "30", "from_on_hand": "10", "dispensed": "28", "waste": "8", "days_covered": 38,
     "packs": [{"name": "box of 28", "holds": 28, "count": 1}],
     "openings": [{"pack": "box of 28", "open_on_day": 11, "used": "20"}], …}

It's a whole number from 0 to 100,000, in the product's unit. A patient who has enough gets no packs.
**None of it is counted for a product that has `days_after_opening`,** since it may have expired. That
gets its usual packs, and a `from_on_hand` of "0".

A clarification keeps the technician's `on_hand`. But if that's above 0 and the product's unit or strength has
since changed, it has to send `on_hand` again, or null, and otherwise gets 422 (`product_changed`). So does one
for a referral that an earlier build saved. Giving a strength to a product that had none isn't a change, and a
new name isn't either, even if it names another medicine.

With `"directions": "1 od"` it has `"status": "referred"`, no `supply`, and these `doubts`:

    [{"reason": "ambiguous", "detail": "'od' may mean 'once daily' or 'in the right eye'"}]

## Routes
A pharmacist can do all that a technician can, and an admin is the pharmacist in charge. **An admin can't be
removed,** and their password still works after `ADMIN_NAME` or `ADMIN_PASSWORD` has changed.

| Route | Who | Body |
|-|-|-|
| `POST /calculations` | technician | `product`, `directions`, and optionally `supply_days` and `on_hand` |
| `GET /calculations/:id` | technician | |
| `GET /products`, `/products/:code`, `/abbreviations` | technician | |
| `PUT`, `DELETE /products/:code` | pharmacist | a product |
| `PUT`, `DELETE /abbreviations/:shorthand` | pharmacist | `meanings` |
| `GET /referrals`, `DELETE /referrals/:id` | pharmacist | |
| `POST /referrals/:id/clarify` | pharmacist | `directions`, and optionally `supply_days` and `on_hand` |
| `POST /referrals/:id/decline` | pharmacist | `note` |
| `GET`, `POST /staff`, `DELETE /staff/:id` | admin | `name`, `password`, `role` |
| `POST /password`, `/logout` | technician | `password`, `new_password`; none to log out |
| `POST /login`, `GET /healthz` | anyone | `name`, `password` |

The lists of products, abbreviations and referrals take `?limit=`, and `?from=` with the last `next`.

**A product** has a `name`, a `unit` (tablet, capsule, sachet, patch, suppository, drop, puff, spray,
ml or unit) and `packs`. A pack `holds` a number of units, such as the drops in a bottle, and needs a
`name` that none of the others has. A product may also have:
- `split`: whole, halves, thirds or quarters.
- `days_after_opening`: how long an opened pack lasts.
- `site`: eye, ear or nostril, if a dose has to say which side it's for.
- `usual_supply_days`: how long to supply for if the directions have no end.
- `strength`: such as `{"weight": "125 mg", "per": 5}` for 125 mg in 5 ml. `per` is from 1 to 1,000, is 1
  if it's left out, and can only be more for ml. Patches and units can't have a strength.

**Give no strength to a product with several active ingredients,** since a weight could be of any one of
them, or of all. Directions with a weight then go to a pharmacist.

**An abbreviation** has `meanings`, each of which is `{"directions": "twice daily"}` in plain words,
or `{"advice": "with food"}`, which is only repeated in the reading. One that has several meanings
is always referred. A new server starts with some 45 common ones. Shorthand can't have a weight, such as
"mg", and nor can its `directions`. A slash in a shorthand is sent as `%2F`, as in
`PUT /abbreviations/5%2F7`.

**Never save words that change a dose, such as "per kilo", "max 8 a day", "milligrammes" or "pm", as advice.**
Advice isn't counted, so "10 mg per kilo" would be supplied as 10 mg, and "6 pm" as 6 tablets. Left unknown,
such words go to a pharmacist.

Advice that names a meal may mean a dose at each one, so "10 units ac daily" is referred. It names a meal if
it has "meal", "food", "breakfast", "lunch", "dinner" or "supper" anywhere in it, in capitals or not, even
inside a word or beside a symbol, or if it has the word "eating". **No others are noticed.** With "ac" saved as
"preprandial" or "before you eat", those directions would be counted as one dose a day.

**Directions** are steps joined by "then". Each begins with a dose (`2`, `1 1/2 tablets`, `2.5 ml`),
and says how often (`twice daily`, `every 8 hours`, `every other day`, `weekly`) or when (`morning and
night`, `1 in the morning and 2 at night`). It may add a side (`in each eye`), `as needed` and a
length (`for 5 days`, `x 2 weeks`).

A dose may be a weight in mg, mcg or g (`250 mg`), or be given both ways (`2 tablets (10 mg)`). It may
also be a day's total, as in `1.5 g daily in 3 divided doses`.

These are among the directions that are referred, and each rule has its limit:

| Referred | For example | But this is read |
|-|-|-|
| A further time of day that runs into the next dose, if punctuation sets it off or that dose has a verb | `1 every morning, and every evening 2 at bedtime` | With neither, or with "and" or a full stop after the time, it's for the earlier dose: `1 every morning and every evening 2 at bedtime` is three doses |
| A further time of day after a verb, full stop or semicolon, if a length follows it | `Take 1 daily. Take at night for 3 days` | With only commas, or no time before the length, the length is for it all: `Take 1 daily. Take for 3 days at night` is 3 tablets |
| A line break where a full stop would leave it open which dose or step some words are for | `1 every morning`, and on the next line `If needed, take 2 at night` | Any other is a space, and so is one inside a phrase or a saved abbreviation |
| A dose with several times of day, and then "per day" or "a day" | `2 morning and night per day` | With "daily", "every day" or "each day" it's 4 a day, and the same goes for "per day" after a later dose |

## What can still go wrong
None of these is refused or referred, and each could hurt a patient.
- **A number with no unit has no limit.** "250 tds", with its "mg" left off, is 250 capsules a dose. And "6 pm daily"
  is 6 tablets, if "pm daily" has been saved as shorthand.
- **A tiny dose isn't questioned.** "250 mcg" of a syrup, a slip for mg, may be scheduled as 0.01 ml.
- **A weight or a day's total is doubled for both sides.** "200 mcg daily in 2 divided doses in both nostrils" is
  400 mcg a day. A later step that names no side keeps the earlier one.
- **A meal that's named last adds no doses.** "10 units daily ac" and "10 units qhs ac" are one dose a day.
- **Two instructions can be read as one.** "1 qhs, qd prn" is one optional dose, and "1 qam, and qhs prn" makes
  both optional. "1 qam and 1 qhs prn x 5 d" stops both, and "1 in the morning, and at night on alternate days"
  puts both on alternate days.
- **A total can become one dose,** as in "2 patches a week" and "8 tablets a day as needed".
- **The reading can leave things out:** a verb such as "inhale", the hours of "every 12 hours, morning and noon",
  and the night of "1 o.n. alternate days".
- **Saving a product replaces all of it,** so a pharmacist can undo another's change, such as an expiry, with no
  warning. Read it again just before saving.
- **A patient's name in directions stays for good** once its referral has been answered. Delete the referral instead.

## What's proved, and what's tested
The numbers are those of the rules in NOTES.md. A quantity is proved right for the directions as they
were read. **That they're read as the prescriber meant is only tested,** and the section above lists some
that aren't.

Proved, whenever a quantity is calculated:
- No word is unknown. Each is a built-in word or number, or is part of a weight, of "divided doses" or of
  an abbreviation that has one meaning. Only pairs of brackets are left out of this check (1).
- No abbreviation that's used partly overlaps another. One with several meanings only gets through inside
  a longer one that has a single meaning, or where NOTES.md says that it isn't used, as in a weight (1).
- Directions with a weight never get a quantity for a product that has no strength, and replacing
  abbreviations never adds, drops or changes a weight (8). Only the spellings in NOTES.md count as weights.
  Another, such as "milligrammes", can be saved as advice, and "20 milligrammes" is then 20 tablets.
- A dose that was read with a weight is exactly the amount that has that weight, by the product's own
  strength. For one that's given both ways, that's checked on every call (8).
- Once the directions have been read as steps, each day of the schedule has what its step says, with
  a dose for both sides counted twice. A course that ends is supplied in full, and one that doesn't
  for the days that were asked for, or else the product's usual supply (2).
- A dose that names no side is never given one if a different side is named in its step, or before it (1).
  That it's referred when no side is named at all is only tested.
- The quantity is exactly the sum of the schedule's days, and no dose needs a smaller piece of a tablet
  than the product allows (2).
- Stock on hand supplies the earliest doses, as far as it reaches, and never more than was sent. None is
  counted for a product that expires once it's opened, and there's no `from_on_hand` unless `on_hand` was
  sent (4, 10).
- `from_on_hand` and what's used from the new packs add up to exactly the quantity. If `from_on_hand` is
  the whole quantity, no pack is dispensed (3).
- The new packs hold enough for the rest. Whatever a day's doses take from them comes from a pack that's
  open and in date on that day (3, 4).
- A course that ends covers just its own days. One with no end also covers as many further days as the
  rest of the last pack can supply before it expires, and no more. With no pack, it's the rest of the
  stock on hand (4).
- No other sequence of the product's packs covers the rest of the schedule with less waste (5).

Proved of one dose, once it has been read:
- A weight given alone never comes to over 100 ml, or 20 of anything else. Within that, it's converted
  whenever there's an exact amount, which may still be referred as too fine to give. A dose
  that's written as a number, as in "500 bd", has no such limit.
- A day's total is divided into exactly equal shares, in the same unit. That the schedule has the right
  number of them is only tested.

Proved of the technician's stock, when a clarification asks for it:
- Stock above 0 is kept just if the product has the unit and strength that were saved with the referral. If no
  strength was saved, no change of strength may have been counted since. Otherwise it's refused (12). That the
  route asks, and which saves count as a change of strength, are only tested.

Proved of the reply that's built for a saved answer:
- It has a `supply` only if it was calculated, or a pharmacist has clarified it (1).
- Its `strength`, `quantity`, `from_on_hand`, `days_covered`, daily totals and `openings` are that answer's.
  `packs` counts exactly the packs that are opened, `dispensed` is what they hold, and `waste` is that less
  the part of the quantity that they supply. The proof stops at the amounts, before they're written as text
  and sent as JSON.
- It has the `on_hand` that's saved with the submission, and its review has the one that was used.

Proved for every route, taking the store's word for its tables and for the caller's role:
- Each answer that's saved is the calculation of the directions, days and stock on hand that are saved
  with it, for the product and abbreviations as they then are. That those are the ones that the caller
  sent is only tested. Each new submission is saved with its product's unit and strength (12).
- Only a pharmacist changes a product or an abbreviation, or answers or discards a referral. The one
  exception is a new server's first start, which adds the starting abbreviations (6).
- No saved answer is changed or removed, and what was submitted is never rewritten (7). A referral that's
  still waiting has no answer yet, and can be deleted.
- No product is added or changed so that two of its packs have the same name.

The last three are also checked on every save. The proofs are about calls that return, and don't rule
out a panic, which fails that request and saves nothing.

Only tested:
- Splitting directions into words and reading them as steps. That includes which words are plain and
  which are weights, looking up abbreviations of up to 6 words, putting in their meanings, and which
  side a dose is for.
- Reading a weight's number and unit, which brackets pair it with a dose, that it reaches the dose that
  it was written for, and which dose is divided. Weights are compared with a search of every dose that a
  product can give, and with the same directions in tablets. Divided doses are compared with their share.
- That a dose is referred if it names a unit or a part of the body that isn't the product's.
- That a strength makes no difference to directions with no weight (9), and which strengths are refused.
- Noticing two meanings in known words, and that good directions aren't referred. Every run of up to
  five words that begins with a number, from a sample of 20 numbers and words, is compared with a list
  of the clear ones. Longer directions, "then" and sides are tested by examples. Punctuation, dots,
  clock times, meals and weeks are tested by wording the same directions in two ways: the looser has to
  be read as the plainer is, or referred. Other directions with two meanings may still get a quantity.
- Line breaks, against a full stop in the place of each (11). Further times of day, "per day" and which advice
  names a meal are tested in many wordings.
- That a new pack isn't opened before the day that it's first needed, against a patient who's followed half
  a tablet at a time. That stock on hand leaves the reading and the schedule as they are, which `on_hand`
  is refused, and which one a clarification uses, after every short history of its product (12).
- What each starting abbreviation means, and that one for a weight is refused.
- Which names of packs count as the same.
- That data from an earlier build still opens, by the samples in test/earlier_builds (7).
- That an amount is written exactly, for every part of a unit.
- That a tie on waste goes to the fewest packs, against a search of every sequence.
- The reading, the single doses that a reply lists for each day, the JSON, which answer a route
  replies with, who may call each route, and what survives a crash or a failing disk.
