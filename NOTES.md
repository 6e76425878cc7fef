# Notes

## Open questions about the spec
- **How long is a supply whose last step has no end,** as in the spec's own "then one daily"? It runs
  to the `supply_days` that the technician sends, or else to the product's `usual_supply_days`,
  which is 28 unless a pharmacist sets it.
- **Does the day on which a pack is opened count toward its life?** It does, as that's the safer
  reading: a pack that lasts 28 days and is opened on day 1 isn't used after day 28.
- **May a pack be broken to dispense an exact count?** No. A pharmacist who allows that for a product
  lists a pack that holds 1.

## What must always hold
1. Directions with an unknown word or two possible meanings go to a pharmacist, and get no quantity.
2. The quantity is exactly the doses in the schedule. No fraction of a tablet is rounded, and no
   tablet is split in a way that a pharmacist hasn't allowed.
3. The packs always cover the schedule, so the patient never runs out.
4. No dose is counted from a pack that's past its expiry after opening.
5. No other combination of packs covers the schedule with less waste.
6. Only a pharmacist changes a product or an abbreviation, or answers a referral.
7. An answer that was given is never changed afterward.
