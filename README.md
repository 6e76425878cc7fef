# Prescription Quantity Calculator
An HTTP service for one pharmacy. A technician sends a product and its dosing directions, and gets a
plain reading, a daily schedule, the quantity, the days covered and the packs with the least waste.
Directions that are in any doubt go to a pharmacist, with no quantity. NOTES.md has the finer rules.

## Running it
    stet build
    ADMIN_NAME=boss ADMIN_PASSWORD='a long password' tmp/main

It listens on 127.0.0.1:8080 (`HOST`, `PORT`), and saves to data/ (`DATA`), all of which it also keeps
in memory. In another shell, log in, save a product and submit some directions:

    token=$(curl -s 127.0.0.1:8080/login -d 'name=boss&password=a+long+password' |
      sed 's/.*"token":"\([^"]*\)".*/\1/')
    api() { curl -s -X "$1" "127.0.0.1:8080$2" -H "Authorization: Bearer $token" \
      -H 'Content-Type: application/json' -d "$3"; }

    api PUT /products/pred5 '{"name": "Prednisolone 5 mg", "unit": "tablet", "split": "halves",
      "packs": [{"name": "box of 28", "holds": 28}, {"name": "box of 50", "holds": 50}]}'
    api POST /calculations '{"product": "pred5",
      "directions": "two tablets twice daily for five days, then one daily"}'

The answer has `"status": "calculated"`, and this `supply`. Amounts are text, such as `"7 1/2"`.

    {"product_name": "Prednisolone 5 mg",
     "reading": "2 tablets twice a day for 5 days, then 1 tablet once a day",
     "unit": "tablet", "quantity": "43", "dispensed": "50", "waste": "7", "days_covered": 35,
     "packs": [{"name": "box of 50", "holds": 50, "count": 1}],
     "openings": [{"pack": "box of 50", "open_on_day": 1, "used": "43"}],
     "schedule": [{"day": 1, "total": "4", "doses": [{"amount": "2"}, {"amount": "2"}]}, …]}

With `"directions": "1 od"` it has `"status": "referred"`, no `supply`, and these `doubts`:

    [{"reason": "ambiguous", "detail": "'od' may mean 'once daily' or 'in the right eye'"}]

## Routes
A pharmacist can do all that a technician can, and an admin is the pharmacist in charge.

| Route | Who | Body |
|-|-|-|
| `POST /calculations` | technician | `product`, `directions`, and optionally `supply_days` |
| `GET /calculations/:id` | technician | |
| `GET /products`, `/products/:code`, `/abbreviations` | technician | |
| `PUT`, `DELETE /products/:code` | pharmacist | a product |
| `PUT`, `DELETE /abbreviations/:shorthand` | pharmacist | `meanings` |
| `GET /referrals`, `DELETE /referrals/:id` | pharmacist | |
| `POST /referrals/:id/clarify` | pharmacist | `directions`, and optionally `supply_days` |
| `POST /referrals/:id/decline` | pharmacist | `note` |
| `GET`, `POST /staff`, `DELETE /staff/:id` | admin | `name`, `password`, `role` |
| `POST /password`, `/logout` | technician | `password`, `new_password`; none to log out |
| `POST /login`, `GET /healthz` | anyone | `name`, `password` |

The lists of products, abbreviations and referrals take `?limit=`, and `?from=` with the last `next`.

**A product** has a `name`, a `unit` (tablet, capsule, sachet, patch, suppository, drop, puff, spray,
ml or unit) and `packs`. A pack `holds` a number of units, such as the drops in a bottle. It may have:
- `split`: whole, halves, thirds or quarters.
- `days_after_opening`: how long an opened pack lasts.
- `site`: eye, ear or nostril, if a dose has to say which side it's for.
- `usual_supply_days`: how long to supply for if the directions have no end.

**An abbreviation** has `meanings`, each of which is `{"directions": "twice daily"}` in plain words,
or `{"advice": "with food"}`, which is only repeated in the reading. One that has several meanings
is always referred. A new server starts with some 45 common ones.

**Directions** are steps joined by "then". Each begins with a dose (`2`, `1 1/2 tablets`, `2.5 ml`),
and says how often (`twice daily`, `every 8 hours`, `every other day`, `weekly`) or when (`morning and
night`, `1 in the morning and 2 at night`). It may add a side (`in each eye`), `as needed` and a
length (`for 5 days`, `x 2 weeks`).

## What's proved, and what's tested
Proved, whenever a quantity is calculated:
- Every word of the directions is a plain word, or part of an abbreviation that has just one meaning.
- The quantity is exactly the sum of the schedule's doses, and no dose needs a smaller piece of a
  tablet than the product allows.
- The packs hold at least that quantity. Every part of every day's doses comes from a pack that's open
  and in date on that day.
- No other sequence of the product's packs covers the schedule with less waste.

It's also proved that no route changes or removes a saved answer, or rewrites what was submitted.

Checked on every save: only a pharmacist changes a product or an abbreviation, or answers a referral.

Only tested:
- Splitting directions into words, reading them as steps, and laying those out by day. That includes
  which words are plain, looking up abbreviations, noticing two meanings in known words, doubling a
  dose for both sides, and that good directions aren't referred.
- The days covered, against a patient who's followed dose by dose. Only the count of extra days that
  the last pack gives is proved to stop at its expiry.
- That a tie on waste goes to the fewest packs, against a search of every sequence.
- The reading, the JSON, who may call each route, and what survives a crash or a failing disk.
