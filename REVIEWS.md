# Reviews
These have since been mended: the first review's bugs 1, 2 and 4 and its question 4, and the second's bugs 1
and 2. The owner has chosen to leave the rest as built, and README.md warns of those that could hurt a patient.

## 2027-01-07, of commit 2e9af72
All of this was seen through the built server. Unless it says otherwise, the product is 5 mg tablets in
packs of 28, with the usual supply of 28 days and the starting abbreviations.

### Bugs, worst first
All five are in reading directions. The first four give a quantity where there should be a referral.

1. **Advice that names a meal isn't always noticed, so insulin is supplied at a third of the need.**
   - Input: `PUT /abbreviations/ac` with `{"meanings": [{"advice": "pre-meal"}]}`. Then
     "10 units ac daily", for insulin in packs of 300 units.
   - Right: referred, as it is when the advice is "before meals". NOTES.md refers "advice that names a
     meal, ahead of 'daily'", since three meals need 840 units. README.md asks pharmacists to check these
     abbreviations, so rewording one is ordinary use.
   - Got: 280 units, "10 units once a day pre-meal". "10 units ac qhs" gets 280 too. So do both with the
     advice "before each mealtime", "before meal(s)", "with food/milk", "(before food)" or
     "before meals: 15 minutes".
2. **A line break between two instructions is ignored, so words go to the wrong dose.**
   - Input: `"1 every morning\nIf needed, take 2 at night"`, as if pasted from a label of two lines.
   - Right: referred, as it is with a full stop at the break. SPEC.md refers two possible meanings, and
     a person would take only the night dose to be optional.
   - Got: 84 tablets, "1 tablet in the morning as needed and 2 tablets at night every day", which makes
     the regular dose optional and the optional one regular. Likewise
     `"1 every morning\n2 at night for 3 days"` gets 9 and stops the morning dose after 3 days, and
     `"1 qd\nqhs prn"` gets 28, as one optional dose. With punctuation at the break, as in NOTES.md's
     examples, these are referred.
3. **An hour is counted as tablets after some definitions of "am" or "pm".**
   - Input: `PUT /abbreviations/pm` with `{"meanings": [{"advice": "in the evening"}]}`. Then
     "take 6 pm daily".
   - Right: referred. NOTES.md says that "6 pm" is, "even once a pharmacist has defined 'pm'".
   - Got: 168 tablets, "6 tablets once a day in the evening". "1 tablet mane and 10 pm nocte" gets 308.
     "take 6 pm daily" also gets 168 once "pm daily" is saved as the directions "every evening".
4. **A later dose with its own verb or sentence shortens the earlier one, if its number isn't repeated.**
   - Input: "Take 1 every morning, and take at night for 3 days", or "1 qam; and qhs x 3 d".
   - Right: referred, as "…and take 1 at night for 3 days" is. NOTES.md refers a length "if a later dose
     has its own sentence or verb". If the morning dose goes on, 28 days need 31 tablets.
   - Got: 6 tablets, with both doses stopped after 3 days.
5. **An abbreviation ignores case only in ASCII.** This one errs on the safe side.
   - Input: save "à jeun" as the advice "fasting". Then "1 DAILY À JEUN".
   - Right: 28 tablets, as "1 daily à jeun" gets. NOTES.md says that an abbreviation ignores case.
   - Got: referred, with "'À' isn't a known word".

### For the owner to decide
These follow the rules as they're written, or fall in a gap that README.md or NOTES.md names. Each could
still hurt someone.

1. **Should a bare number have a limit, as a weight has?** For 250 mg capsules, "250 tds for 7 days", with
   its "mg" left off, gets 5,250 capsules. "500 bd" gets 28,000 tablets. Yet "105 mg daily" is referred
   for coming to 21.
2. **Should these be referred?** README.md warns that two meanings can slip through, and these do:
   - "1 qhs, qd prn" and "Take 1 every night. Take once daily as needed." get 28, as one optional dose. A
     regular dose and an extra one need 56. The other order, "1 qd, qhs prn", is referred.
   - "1 qam, and qhs prn" gets the right 56, but its reading makes the morning dose "as needed" too.
   - "1 in the morning, and at night on alternate days" gets 28. If the morning dose is daily, it needs 42.
   - "2 patches a week" is scheduled as both on one day, though "1 patch twice a week" is referred.
3. **Should advice that changes a dose be refused?** Only README.md's warning stops it. With "per kilo" as
   advice, "10 mg per kilo daily for 5 days" gets 10 tablets. With "max 8 a day", "2 q4h prn max 8 a day"
   is scheduled at 12 a day. Spellings that NOTES.md doesn't list aren't weights, so with "milligrammes",
   "mics" or "nanograms" as advice, "20 milligrammes daily for 5 days" and the like get 100 tablets, against
   the intent of rule 8.
4. **Should `on_hand` be kept when the product changes under a referral?** "5 mg od" was sent with 30 on
   hand while the tablets were 1 mg. Their strength was changed to 5 mg, and it was clarified as "5 mg
   daily". It got no packs and 30 days covered, though 30 tablets of 1 mg last 6 days.
5. **Should an answer say why stock wasn't counted?** Eye drops that last 28 days once opened, "1 gtt ou
   bid" with 500 on hand, get two bottles of 100 and a `from_on_hand` of "0", where the ticket asks for no
   packs. That's NOTES.md's open question, and the safe side of it, but the technician is told nothing.
6. **Should a very small dose by weight be referred, as a very large one is?** For a syrup of 125 mg in
   5 ml, "250 mcg tds", a slip for mg, is scheduled as 0.01 ml a dose.

### Tried, with nothing found
- 2,500 random courses of up to three steps, with fractions, expiry and stock on hand, against a separate
  model. The schedule, quantity, waste, number of packs, opening days and days covered all agreed.
- 20,000 random runs of words and symbols, the longest directions, and nearly 100,000 ml over 730 days with
  20 sizes of pack. Nothing panicked, and none of the large ones took over 40 ms.
- The edges of `on_hand`, and values of the wrong type. Weights, brackets and divided doses, by hand.
- Each route for products, abbreviations, calculations, referrals and staff, as a stranger and in each
  role. The token of a removed account, and one from before a change of password, get 401.
- Twelve callers at once who clarify, decline or delete one referral. Just one succeeds.
- A kill during writes. All 1,153 answers that had been given read back the same, and paging listed each
  waiting referral once. A name that was typed into directions never reached the log.

## 2027-01-07, a second review, of commit c03949a
The code is the same as in the review above, so its findings still stand and aren't repeated. All of this
was seen through the built server, with the starting abbreviations and the usual supply of 28 days. Unless
it says otherwise, the product is 5 mg tablets in packs of 28.

### Bugs, worst first
All three give a quantity where there should be a referral.

1. **A time of day that leads into the next dose is given to the one before, which adds a dose.**
   - Input: "Inject 10 units every morning, and every evening inject 20 units at bedtime", for insulin.
   - Right: referred, as "…and inject 20 units every evening at bedtime" is. A person reads two doses, of 30
     units a day in all. At the least it has two meanings, which SPEC.md refers.
   - Got: 1,120 units, as three doses of 40 a day in all: "10 units in the morning and 10 units in the
     evening and 20 units at night every day". "Take 1 every morning. And every evening, take 2 at bedtime"
     gets 112 tablets in the same way, though it's referred without the "And". With eye drops, "Instil 1 drop
     in the left eye every morning, and every evening instil 1 drop in the right eye at bedtime" schedules
     an evening drop in the left eye too.
2. **A second sentence with a time and a length ends a daily dose.** This is near bug 4 above, but here the
   two sentences become a single dose.
   - Input: "Take 1 daily. Take at night for 3 days", or "1 daily; qhs x 3 d".
   - Right: referred, as "Take 1 daily. Take 1 at night for 3 days" is. It may be a daily tablet that goes on,
     and is taken at night to begin with, which needs 28. With an extra one on those nights, it needs 31.
   - Got: 3 tablets, "1 tablet at night every day for 3 days".
3. **"o.n." (every night) isn't always referred, and its meaning is then lost.** The quantity is right.
   - Input: "1 o.n. alternate days".
   - Right: referred. NOTES.md says that directions that use "o.n." are "always referred".
   - Got: 14 tablets, "1 tablet once every 2 days", with no night in the reading or the schedule.

### For the owner to decide
These follow the rules as they're written, or fall in a gap that README.md or NOTES.md names.

1. **Should a weight, or a day's total, be doubled for both sides?** For a nasal spray of 50 mcg, "200 mcg
   daily in 2 divided doses in both nostrils" is scheduled at 400 mcg a day, though NOTES.md calls the 200 a
   day's total. In "100 mcg in each nostril daily for 7 days, then 100 mcg daily", the second step takes the
   side of the first, so what may be a halving stays at 200 mcg a day.
2. **Should a pharmacist be told that a product has changed since they read it?** Two read some eye drops.
   One saved a `days_after_opening` of 28, and the other then saved a new name, which removed it without a
   word. 84 days of "1 gtt os qhs" went from three bottles of 100 to one, with 100 days covered. `If-Match`
   is ignored.
3. **How is an admin who has left to be shut out?** Another admin gets 403 for removing them, and so do they
   themselves. After a restart with a new `ADMIN_PASSWORD` the old password still works, and after one with a
   new `ADMIN_NAME` the old admin could still delete a product.
4. **Should a patient's name be removable once its referral is answered?** "1 daily for Mrs Ogilvie" was
   declined. Deleting it then gets 409, even for the admin, and any technician who has its id can read it.
5. **Should these usual readings be referred?** NOTES.md chooses them, and each leaves the patient short if
   the other was meant. "10 units daily ac" and "10 units qhs ac" get 280 units, where a dose at each meal
   needs 840 or 1,120. "1 qam and 1 qhs prn x 5 d" stops the regular morning dose after 5 days.
6. **Should the reading keep these?** Staff are told to compare it with the prescription.
   - "Inhale 1 capsule daily" reads "1 capsule once a day", just as one that's swallowed does.
   - "1 every 12 hours, morning and noon" contradicts itself, but gets 56 and loses its "12 hours".
   - "8 tablets a day as needed" is likely a day's limit, but becomes one dose: "8 tablets once a day".

### Tried, with nothing found
- 15,000 random courses of tablets, syrup, sprays and drops, with weights, brackets, divided doses, sides and
  stock on hand. For each of the 7,137 that were calculated, the single doses added up to the days and the
  quantity, and submitting the reading gave the same supply. All read back the same after a restart.
- Some 400 directions by hand, on cycles, intervals, numbers side by side, dots, sides and odd characters,
  and with abbreviations that a pharmacist might add, such as "tsp", "5/7", "1-0-1" and "stat".
- Shorthand and product codes with slashes, symbols and accents. Paging through such shorthand one at a time,
  and through 8,000 referrals. Misspelt and repeated JSON fields, bad UTF-8, and the edges of a strength.
- Repeats under an `idempotency-key`, of replies up to 350 KB, of a new account and of a deleted referral.
- Each of the store's files that holds data, cut short, emptied, removed or changed by a bit. The server
  either had every answer or refused to start. The exception is a journal that's cut short after a kill,
  which it can't tell from a crash, and opens with the answers that are left.
- A second server on the same folder is refused, a linked folder works, and writes get 503 once the folder
  has been replaced under a running server.
