# Odd Cheese Out

An HTTP service that runs three-sample blind tastings at a market stall, and decides whether customers can really tell two cheeses apart. Each taster gets two samples alike and one different, and picks the odd one. At closing, the verdict is `different`, `similar_enough` or `undecided`.

## Running it

    stet build
    tmp/main

It listens on http://127.0.0.1:8080, and keeps its data in data/. `HOST`, `PORT` and `DATA` change those, and `HOSTS` lists the names that it answers to.

## A tasting

The seller signs up, starts a tasting and gets a key for her helper. The words in capitals come from earlier replies.

    curl 127.0.0.1:8080/join --json '{"name": "ann", "password": "a long password"}'
    curl 127.0.0.1:8080/tastings -H 'Authorization: Bearer TOKEN' --json '{"cheese_a": "12 months", "cheese_b": "8 months"}'
    curl 127.0.0.1:8080/tastings/ID/helper-key -H 'Authorization: Bearer TOKEN' -X POST

The helper asks for a plate for each taster. The reply says which cheese goes under which code, so keep it out of sight. The taster gets the plate and its ticket, and answers in private.

    curl 127.0.0.1:8080/helper/plates -H 'Authorization: Bearer KEY' --json '{"taster": "Zoe"}'
    curl 127.0.0.1:8080/tickets/TICKET
    curl 127.0.0.1:8080/tickets/TICKET/answer --json '{"code": CODE, "description": "nuttier"}'

The seller sees how many have answered, but no score. It's best to close when `further_tasters` is 0.

    curl 127.0.0.1:8080/tastings/ID -H 'Authorization: Bearer TOKEN'
    curl 127.0.0.1:8080/tastings/ID/close -H 'Authorization: Bearer TOKEN' -X POST
    curl 127.0.0.1:8080/tastings/ID/answers -H 'Authorization: Bearer TOKEN'

| Who | Other routes |
|-|-|
| Seller | `POST /login`, `POST /logout`, `GET /tastings`, and `DELETE /tastings/ID/helper-key` to revoke the key |
| Helper | `GET /helper/tasting` for the cheeses, and `GET /helper/plates` for the plates so far |
| Anyone | `GET /healthz` |

A list has `items` and `next`, and takes `?limit=` (up to 200) and `?from=` the last `next`. A refusal has an `error` code and a `message`.

## The verdict

A new tasting may have a `design`, as in `"design": {"alpha": 0.01, "noticing_share": 0.5}`.

| Field | Meaning | Default | Range |
|-|-|-|-|
| `alpha` | The risk of `different` when nobody can tell the cheeses apart | 0.05 | 0.001 to 0.2, in thousandths |
| `beta` | The risk of `similar_enough` when too many customers can | 0.05 | the same |
| `noticing_share` | The share of customers that would be too many | 0.30 | 0.1 to 0.9, in hundredths |

- **`different`**: guessing, which is right one time in three, gets this many right or more with a chance of at most `alpha`.
- **`similar_enough`**: that test fails, and the similarity test passes. If `noticing_share` of customers always found the odd sample and the rest guessed, they'd get this few right or fewer with a chance of at most `beta`.
- **`undecided`**: neither test passes.

`further_tasters` is the fewest more answers after which no score could be undecided, and is 0 after closing with either of the other verdicts. The defaults need 66 answers in all. Scores are whole numbers, so it can rise again just after it reaches 0: 66 answers always decide, 67 to 70 may not, and 71 do. Closing is final, so after `undecided`, run a new tasting with `answers` plus `further_tasters` tasters.

## What's proved, and what isn't

**Proved,** for calls that return, and trusting Stet's store:
- The verdict that closing saves is the one described above, by exact binomial probabilities, for that tasting's design and the right picks among its saved answers. So `similar_enough` is never given unless the similarity test passes.
- No answers give `undecided`, a perfect score is never `similar_enough`, and a score of zero is never `different`.
- The search for further tasters finds the fewest after which no score is undecided.
- Every serving order has just one right pick, which is the sample unlike the other two. No block of six plates has an order twice, so a full one has all six.
- A saved plate, answer or verdict is never changed or removed, and nor are a tasting's cheeses and design changed. No plate or answer is added after closing.
- Only its seller changes or closes a tasting, and only a caller who is signed in as its helper adds plates.
- The function that gives routes an answer gives none while its tasting is open. The compiler keeps other modules out of that table.

**Checked on every write:** a taster's name has one plate in a tasting, a plate's three codes differ, and a seller has at most 1,000 tastings.

**Only tested:**
- That no reply gives away a pick or a score before closing, or tells a taster which sample is odd. Whoever can read the data folder can see them.
- Signing in, revoking a key, finding a plate by its ticket, and keeping sellers from reading each other's tastings.
- That replies show what was saved, including the cheese under each code, the rounded p-values and the number of further tasters.
- That orders and codes are random, and that a block repeats no code.
- That wrong verdicts are no more frequent than `alpha` and `beta`, and that a full tasting always has a verdict.
- That an accepted answer survives a crash, a power loss or a failing disk, and that races count nothing twice.

test/full_tasting.py runs the largest tasting through the built server, and compares its result with Python's exact fractions.
