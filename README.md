# Prescription Quantity Calculator
This is an HTTP service for one pharmacy. A technician sends a product and its dosing directions, and gets
a plain reading, a daily schedule, the quantity, the days covered and the packs with the least waste.
Directions that are in doubt are referred to a pharmacist, with no quantity. NOTES.md has the finer rules.

Wording with two meanings can still slip through, so **staff should compare the reading with the
prescription.** And **a pharmacist should check the starting abbreviations before the service is used**
(`GET /abbreviations?limit=200`). "What can still go wrong", below, says what to look for.

## Running it
Build the server and start it with its first admin:

    stet build
    ADMIN_NAME=boss ADMIN_PASSWORD='a long password' tmp/main

It listens on 127.0.0.1:8080 (`HOST`, `PORT`), and saves to data/ (`DATA`), all of which it also keeps
in memory. In another shell, log in, save a product and submit some directions:

    token=$(curl -s 127.0.0.1:8080/login -d 'name=boss&password=a+long+password' |
      sed 's/.*"token":"\([^"]*\)".*/\1/')
    api() { curl -s -X "$1" "127.0.0.1:8080$2" -H "Authorization: Bearer $token" \
      -H 'Content-Type: application/json' -d "$3"; echo; }

    api PUT /products/pred5 '{"name": "Prednisolone 5 mg", "unit": "tablet", "split": "halves",
      "strength": {"weight": "5 mg"},
      "packs": [{"name": "box of 28", "holds": 28}, {"name": "box of 50", "holds": 50}]}'
    api POST /calculations '{"product": "pred5",
      "directions": "two tablets twice daily for five days, then one daily"}'

The answer has `"status": "calculated"`, and this `supply`. Amounts are text, such as `"7 1/2"`.

    {"product_name": "Prednisolone 5 mg", "strength": {"weight": "5 mg", "per": 1},
     "reading": "2 tablets twice a day for 5 days, then 1 tablet once a day",
     "unit": "tablet", "quantity": "43", "dispensed": "50", "waste": "7", "days_covered": 35,
     "packs": [{"name": "box of 50", "holds": 50, "count": 1}],
     "openings": [{"pack": "box of 50", "open_on_day": 1, "used": "43"}],
     "schedule": [{"day": 1, "total": "4", "doses": [{"amount": "2"}, {"amount": "2"}]}, …]}

With `"directions": "1 od"`, it has `"status": "referred"`, no `supply`, and these `doubts`:

    [{"reason": "ambiguous", "detail": "'od' may mean 'once daily' or 'in the right eye'"}]

## Routes
A pharmacist can do all that a technician can, and an admin is the pharmacist in charge, who adds the other
staff. Nobody can sign up. **An admin can't be removed,** and their password still works after `ADMIN_NAME` or
`ADMIN_PASSWORD` has changed.

| Route | Who | Body |
|-|-|-|
| `POST /calculations` | technician | `product`, `directions`, and optionally `supply_days` and `on_hand` |
| `GET /calculations/:id` | technician | |
| `GET /products`, `/products/:code`, `/abbreviations` | technician | |
| `PUT`, `DELETE /products/:code` | pharmacist | a product |
| `PUT`, `DELETE /abbreviations/:shorthand` | pharmacist | `meanings` |
| `GET /referrals`, `DELETE /referrals/:id` | pharmacist | |
| `POST /referrals/:id/clarify` | pharmacist | `directions`, and optionally `supply_days` and `on_hand` |
| `POST /referrals/:id/decline` | pharmacist | `note` |
| `GET`, `POST /staff`, `DELETE /staff/:id` | admin | `name`, `password`, `role` |
| `POST /password`, `/logout` | technician | `password`, `new_password`; none to log out |
| `POST /login`, `GET /healthz` | anyone | `name`, `password` |

The lists of products, abbreviations and referrals take `?limit=`, and `?from=` with the last `next`.

**Directions** are steps joined by "then". Each begins with a dose (`1 1/2 tablets`, `2.5 ml`, `250 mg`), and
says how often (`twice daily`, `every 8 hours`, `daily in 3 divided doses`) or when (`morning and night`). It
may add a side (`in each eye`), `as needed` and a length (`for 5 days`).

**A product** has a `name`, a `unit` (tablet, capsule, sachet, patch, suppository, drop, puff, spray, ml or
unit) and `packs`, each of which has a `name` and `holds` a number of units. These fields are optional:
- `split` says whether a tablet is given whole, or in halves, thirds or quarters.
- `days_after_opening` is how long an opened pack lasts.
- `site` is eye, ear or nostril, if a dose has to say which side it's for.
- `usual_supply_days` is how long to supply for if the directions have no end. It's 28 if it's left out.
- `strength` lets a dose be a weight, which is otherwise referred. `{"weight": "125 mg", "per": 5}` is 125 mg
  in 5 ml, and `per` is 1 if it's left out.

**An abbreviation** has `meanings`, each of which is `{"directions": "twice daily"}` in plain words, or
`{"advice": "with food"}`, which is only repeated in the reading. One that has several meanings is referred.
A slash in its shorthand is sent as `%2F`.

**Stock on hand** is what the patient already has, sent as `on_hand` in the product's unit. The answer's
`from_on_hand` is the part of the quantity that it supplies, and the packs are for the rest. None of it is
counted for a product that has `days_after_opening`, since it may have expired. If the product's unit or
strength changes while a referral waits, its clarification gets 422 (`product_changed`) until it sends
`on_hand` again, or null.

## What can still go wrong
Nothing in this list is refused or referred, and each could hurt a patient.

- **Never save words that change a dose as advice,** such as "per kilo", "max 8 a day", "milligrammes" or "pm".
  Advice isn't counted, so "10 mg per kilo" would be supplied as 10 mg, and "20 milligrammes" as 20 tablets.
  Left unknown, such words are referred.
- **Give no strength to a product with several active ingredients,** since a weight could be of any one of them,
  or of all.
- **Saving a product replaces all of it,** so a pharmacist can undo another's change, such as an expiry, with no
  warning. Read it again just before saving.
- **Stock on hand is kept when its product is renamed,** even as another medicine, or is given its first strength.
- **A number with no unit has no limit.** "250 tds", with its "mg" left off, is 250 capsules a dose. And "6 pm daily"
  is 6 tablets, if "pm" has been saved as advice or "pm daily" as shorthand.
- **A tiny dose isn't questioned.** "250 mcg" of a syrup, a slip for mg, may be scheduled as 0.01 ml.
- **A weight or a day's total is doubled for both sides.** "200 mcg daily in 2 divided doses in both nostrils" is
  400 mcg a day. A later step that names no side keeps the earlier one.
- **Only some meals are noticed.** "10 units ac daily" is referred, since it may be for each meal. But advice only
  names a meal if it has the word "eating", or has "meal", "food", "breakfast", "lunch", "dinner" or "supper"
  anywhere in it, in capitals or not. With "ac" saved as "preprandial" or "before you eat", that's one dose a day.
- **A meal that's named last adds no doses.** "10 units daily ac" and "10 units qhs ac" are one dose a day.
- **Two instructions can be read as one.** "1 qhs, qd prn" is one optional dose, and "1 qam, and qhs prn" makes
  both optional. "1 qam and 1 qhs prn x 5 d" stops both, and "1 in the morning, and at night on alternate days"
  puts both on alternate days.
- **A total can become one dose,** as in "2 patches a week" and "8 tablets a day as needed".
- **The reading can leave things out,** such as the verb "inhale", the hours of "every 12 hours, morning and noon",
  and the night of "1 o.n. alternate days".
- **A patient's name in directions stays for good** once its referral has been answered. Delete the referral instead.

These four rules refer directions, but each has a limit:

| What's referred | For example | What's still read |
|-|-|-|
| A further time of day that runs into the next dose, if punctuation sets it off or that dose has a verb | `1 every morning, and every evening 2 at bedtime` | With neither, or with "and" or a full stop after the time, it's for the earlier dose. `1 every morning and every evening 2 at bedtime` is three doses. |
| A further time of day after a verb, full stop or semicolon, if a length follows it | `Take 1 daily. Take at night for 3 days` | With only commas, or no time before the length, the length is for it all. `Take 1 daily. Take for 3 days at night` is 3 tablets. |
| A line break where a full stop would leave it open which dose or step some words are for | `1 every morning`, and on the next line `If needed, take 2 at night` | Any other is a space, and so is one inside a phrase or a saved abbreviation. |
| A dose with several times of day, and then "per day" or "a day" | `2 morning and night per day` | With "daily", "every day" or "each day", it's 4 a day. The same goes for "per day" after a later dose. |

## What's proved, and what's only tested
The quantity and the packs are proved right for the directions as they were read. **That they're read as the
prescriber meant is only tested,** and the section above lists some that aren't. The numbers below are those of
the rules in NOTES.md.

These are proved:
- **Words (1).** Directions get no quantity if they have an unknown word, other than a pair of brackets, or
  abbreviations that partly overlap. Nor do they if an abbreviation has several meanings, unless it's inside a
  longer one with a single meaning, or NOTES.md says that it isn't used.
- **Weights (8).** A weight, in one of the spellings in NOTES.md, is never added, dropped or changed by an
  abbreviation. It needs a strength, and becomes exactly the amount that the strength gives. That's checked on every
  call for a dose that's given both ways. Otherwise the dose is never over 100 ml, or 20 of anything else.
- **The quantity (2).** Each day has what its step says, for the whole course or the days to supply, and the
  quantity is their exact sum. A day's total is divided into equal shares, and no tablet is split further than its
  product allows. A dose with no side never gains one if a different side is named in its step or before it.
- **The packs (3, 4, 5).** Stock on hand and the new packs supply exactly the quantity, and no other packs would
  waste less. No dose comes from an expired pack, and the days covered are just those that can be supplied.
- **Stock on hand (4, 10, 12).** It's used first, never beyond what was sent, and never for a product that expires
  once it's opened. The check for a changed product keeps stock above 0 just if the unit and strength are those
  saved with the referral. If no strength was saved, no change may have been counted since.
- **The reply (1).** It has a `supply` only if that was calculated or clarified. Its totals and packs are the
  saved answer's, up to the point where they're written as text.
- **The records (6, 7).** Each saved answer is the calculation of what's saved with it, and is never changed or
  removed. Only a pharmacist answers or discards a referral, or changes a product or an abbreviation, apart from
  those that a new server starts with. No product is saved with two packs of one name.

The proofs take the store's word for its tables and for the caller's role. They don't rule out a panic, which
fails that request and saves nothing.

These are only tested:
- **Reading directions (1, 9, 11).** Tests cover which words are known or are weights, what each abbreviation
  means, noticing two meanings in known words, and which dose a weight, a side or a number of shares is for. They
  also cover referring a dose that lacks its side, or that names the wrong unit or part of the body.
- **The finer points of a supply.** A tie on waste goes to the fewest packs, and no pack is opened before it's needed.
- **The routes (12).** Tests cover who may call each, that it saves what was sent, which products and abbreviations
  are refused, that a clarification checks for a changed product, and which saves count as a change. They also
  cover the reading, the single doses and the JSON that come back.
- **Storage (7).** Answers survive a crash or a failing disk, and the data in test/earlier_builds still opens.

To run the proofs and the tests, use `stet prove --thorough` and `stet test --thorough --scripts`.
