# Odd Cheese Out

This HTTP service tells a cheese seller whether her customers notice a change, such as a cheaper milk or a shorter aging time. It runs a blind tasting at her market stall. Her helper gives each taster a plate of three coded samples, two alike and one different, and the taster privately picks the odd one. Nobody sees a score until the tasting closes. The verdict is then `different`, `similar_enough` or `undecided`.

## Running it

Build the server, and start it.

    stet build
    tmp/main

It listens on http://127.0.0.1:8080, and keeps its data in data/. `HOST`, `PORT` and `DATA` change those, and `HOSTS` lists the names that it answers to.

**Set `INVITATION` wherever strangers can reach the server,** as they can at any market where tasters use their phones. Without it anyone can sign up, and a few accounts can fill the server and stop everyone's tastings. Choose a text that nobody could guess, since guesses aren't limited. If it has fewer than 16 characters, or is empty, the server says so and doesn't start.

`POST /join` then needs exactly that text as `"invitation"` in its body, and otherwise gets 403 `not_invited`. Sellers who have accounts, helpers and tasters don't need it.

**If the server's memory fills up, restart it with a larger `STET_MEMORY`,** as in `STET_MEMORY=1G tmp/main`. A full server gives 507 for new tastings, plates and answers, for canceling a waiting plate and for ending a round, and may refuse sign-in. A seller who is signed in can still close a tasting or revoke a key while a small reserve lasts. All sellers share that reserve, so others can use it up.

## A tasting

With a new server running, paste this into a shell that has `curl` and `jq`. It plays all three parts, and its tasters always find the odd sample.

```sh
url=http://127.0.0.1:8080

# The seller signs up, starts a tasting and gets a key for her helper.
token=$(curl -s $url/join --json '{"name": "ann", "password": "a long password"}' | jq -r .token)
seller="Authorization: Bearer $token"
cheeses='{"cheese_a": "12 months", "cheese_b": "8 months"}'
tasting=$url/tastings/$(curl -s $url/tastings -H "$seller" --json "$cheeses" | jq -r .id)
helper="Authorization: Bearer $(curl -s $tasting/helper-key -H "$seller" -X POST | jq -r .key)"

for name in Zoe Max Ida; do
  # The helper is told which cheese goes under each code, and hands over the plate and its ticket.
  plate=$(curl -s $url/helper/plates -H "$helper" --json "{\"taster\": \"$name\"}")
  ticket=$(echo "$plate" | jq -r .ticket)

  # The taster answers with the code of the odd sample.
  code=$(echo "$plate" | jq '.samples | group_by(.cheese) | min_by(length) | .[0].code')
  curl -s $url/tickets/$ticket/answer --json "{\"code\": $code, \"description\": \"nuttier\"}"
done

# The seller looks at the tasting, and closes it.
curl -s $tasting -H "$seller" | jq -c '{answers, further_tasters, result}'
curl -s $tasting/close -H "$seller" -X POST | jq -c '.result | {verdict, tasters, correct}'
```

It prints these two lines.

```json
{"answers":3,"further_tasters":63,"result":null}
{"verdict":"different","tasters":3,"correct":3}
```

The first shows the open tasting, which has no score yet, and needs 63 more tasters to be sure of a verdict. The second shows the verdict, since three guesses are all right only one time in 27. At a real stall, it's best to close when `further_tasters` is 0, and the helper has to keep her replies out of the tasters' sight.

| Who | Route | What it does |
|-|-|-|
| Seller | `POST /join`, `/login` and `/logout` | Signs her up, in and out |
| | `POST /tastings` | Starts a tasting |
| | `GET /tastings` and `/tastings/:id` | Lists her tastings, or shows one |
| | `POST` and `DELETE /tastings/:id/helper-key` | Issues or revokes the helper's key |
| | `POST /tastings/:id/end-round` and `/tastings/:id/close` | Tries for a verdict |
| | `GET /tastings/:id/answers` | Lists the picks and descriptions, after closing |
| Helper | `GET /helper/tasting` | Names the cheeses |
| | `POST` and `GET /helper/plates` | Serves a plate, or lists those so far |
| | `POST /helper/plates/:number/cancel` | Cancels a plate |
| Taster | `GET /tickets/:ticket` | Shows the plate's codes |
| | `POST /tickets/:ticket/answer` | Takes the answer |
| Anyone | `GET /healthz` | Says that the server is up |

A list has `items` and `next`. It has 50 items unless `?limit=` asks for 1 to 200, and passing `next` as `?from=` gets the next page. A refusal has an `error` code and a `message`. NOTES.md has the finer rules and limits.

## Canceling a plate

If a plate is dropped, or has its cheese under the wrong codes, the helper cancels it by its number and serves that taster again. Canceling replies with the plate, and is safe to send twice. It gets 404 for a number that the tasting hasn't served, and otherwise 409 `closed` after closing. **Cancel a plate before its taster answers.** An accepted answer always counts, so after that the helper gets 409 `already_answered`.

Revoking the helper's key cancels each plate that it served and that has no answer, unless the key was replaced while the server ran its first release. However a plate is canceled, that's for good. Its ticket and the helper's list show `is_canceled`, and an answer to it gets 409 `ticket_canceled`. A taster whose plates are all canceled can be served again under her own name, and gets the tasting's next plate, with a new ticket. Anyone else who has had a plate gets 409 `already_served`.

## Names

Tasters have no accounts, so a taster is known by the name that the helper types. To compare the names of two tasters, or two cheeses, the server:
1. drops the invisible characters U+00AD, U+200B to U+200F, U+2060 and U+FEFF
2. reads the curly apostrophes U+2018 and U+2019 as `'`
3. reads each run of white space as one space
4. ignores case, spaces at either end, and whether an accented letter was typed as one character or two
5. reads `i`, `I`, `ı` and `İ` as one letter, so that Turkish names match in any case

A name that's then blank gets 400, and so do two cheeses whose names match. Names are shown as they were typed. **Any other spelling is another taster,** so only the helper can stop `Mary O'Neill` from coming back as `Mary ONeill`.

## The verdict

A new tasting may have a `design`, as in `"design": {"alpha": 0.01, "noticing_share": 0.5}`.

| Field | Meaning | Default | Range |
|-|-|-|-|
| `alpha` | The risk of `different` when nobody can tell the cheeses apart | 0.05 | 0.001 to 0.2, in thousandths |
| `beta` | The risk of `similar_enough` when too many customers can | 0.05 | the same |
| `noticing_share` | The share of customers that would be too many | 0.30 | 0.1 to 0.9, in hundredths |
| `rounds` | The most tries at a verdict, of which closing is the last | 1 | 1 to 4 |

- **`different`**: guessing, which is right one time in three, gets this many right or more with a chance of at most `alpha`.
- **`similar_enough`**: that test fails, and the similarity test passes. If `noticing_share` of customers always found the odd sample and the rest guessed, they'd get this few right or fewer with a chance of at most `beta`.
- **`undecided`**: neither test passes.

The result shows each test's chance as `p_value`, and the most that it could be to pass as `allowed`.

`further_tasters` is the fewest more answers after which closing couldn't be undecided, whatever the score, and is 0 after either of the other verdicts. The defaults need 66 answers in all. Scores are whole numbers, so it can rise again just after it reaches 0: 66 answers always decide, 67 to 70 may not, and 71 do. Closing is final, even if rounds were left, so after `undecided`, run a new tasting, and close that when its own `further_tasters` is 0. To be able to go on instead, plan rounds.

## A tasting in rounds

A stall that gets 24 tasters a day can start its tasting with `"design": {"rounds": 3}`, and try for a verdict each evening by ending a round.

Ending a round judges all the answers so far. `different` or `similar_enough` closes the tasting for good. Otherwise it stays open, with `result` null and its answers sealed, and their number is added to `undecided_rounds`. The helper's key, waiting tickets, plate numbers, blocks and who has been served all carry on. Only closing ends the last round, and the seller may close in any round.

| Evening | Answers in all | `allowed` | Right answers for `similar_enough` | For `different` | Otherwise |
|-|-|-|-|-|-|
| End round 1 | 24 | 0.0167 | 7 or fewer | 14 or more | Open, with `[24]` and 49 further tasters |
| End round 2 | 48 | 0.0333 | 18 or fewer | 23 or more | Open, with `[24, 48]` and 39 further tasters |
| Close | 66 | 0.05 | 27 or fewer | 30 or more | `undecided` for good, 21 tasters short |

Ending round r allows each test r/`rounds` of its risk, and closing allows all of it. A test's `p_value` is then the chance of having passed that test at an undecided round, or of this score or one beyond it. So all the tries together keep to `alpha` and `beta`. `further_tasters` supposes that no other round is ended.

**Rounds have a price,** though planning them costs nothing until one is ended:
- An early verdict takes stronger evidence. Closing with 24 answers is `different` from 13 right, and `similar_enough` up to 8. Ending the first of three rounds takes 14, or 7.
- A tasting that goes on needs more tasters. To be sure of a verdict takes 66 in all with no round ended, 73 after the first round above, and 87 after the second.
- Staying open tells the seller that the score passed neither test. After the first evening above, she knows that it was 8 to 13.

Ending a round gets 409, and changes nothing, with the first of these that applies.

| `error` | Why | What to do |
|-|-|-|
| `closed` | The tasting has closed | Look at its result, or start another |
| `last_round` | This is its last round | Close it |
| `no_new_answers` | This round has no answer yet | Take some, or close |
| `too_many_answers` | The tasting has more than 300 answers | Close it |
| `would_show_score` | Just one score would be undecided, so staying open would give it away. This doesn't depend on the real score | Take more answers, or close |

## Sending a request again

To retry a seller's or helper's request safely, send it with an `Idempotency-Key` header, and repeat it under the same key. A repeat gets the first reply and changes nothing, though a helper's key is never shown twice, and canceling a plate just runs again. If the request served a plate that has since been canceled in either way, the repeat gets 409 `ticket_canceled`, even after closing. Serving that taster again takes a new idempotency key.

**A key that ended a round lasts for good. Any other lapses after a day,** and its repeat then runs as a new request. So does the key of a round that was ended by a release from before this rule.

## What's proved, and what's only tested

`stet prove` checks the proofs, and `stet test --scripts` runs the tests.

The proofs cover how a reply or a change is worked out from the saved data. They trust Stet's store, and don't rule out a request that crashes, never finishes, or is refused by a server that's overloaded, full or failing.

**These are proved:**
- **Every verdict is the one described above,** by exact binomial probabilities. The seller is shown the saved counts and verdict, and the right `further_tasters`.
- **All the tries together keep to the risks.** Guessing gives `different` with a chance of at most `alpha`, and if exactly `noticing_share` can tell, `similar_enough` has a chance of at most `beta`. This supposes that each taster answers alone, that the seller knows only what the server tells her, and that the helper cancels plates fairly.
- **A try is saved before how it ended,** and stands until it's judged. A seller can close her open tasting, and can end a round unless one of the five refusals applies. `every_try_counts` proves that saving, judging and showing a try, in that order, give one more undecided round or the verdict. The route's joining of those steps is only tested.
- **No block of six plates has a serving order twice.** A taster is counted as right if, and only if, she sends the code of the cheese that the helper was told to put on the plate once.
- **Only a ticket's first answer counts.** A well-formed one is accepted if the tasting is open, the code is on the plate and the plate isn't canceled. A taster who has an answer or a live ticket gets no other plate.
- **A canceled plate stays canceled,** and never gets an answer. When the helper cancels one, nothing else changes.
- **An open tasting keeps its secrets.** No reply depends on its picks or descriptions, except to say that a round was undecided. That doesn't cover the log, the store's own refusals, how long a reply takes, or which of a closed tasting's answers are on a page. Anyone who can read the data folder can read the picks.
- **Nothing that counts is lost.** No tasting is removed, and its cheeses, design, plates, answers, undecided rounds and verdict stand once they're saved. After closing, it gets no plate or answer.
- **Each person keeps to her part.** Only its seller changes a tasting or makes a try, though anyone's request may save how her try ended. No other seller is shown it, and only its helper serves its plates. Where an invitation is set, nobody gets an account without it.

**These are checked on every write:** no two plates have one ticket, a plate's three codes differ, and a seller has at most 1,000 tastings.

**Take anything else on this page as only tested.** That includes:
- signing in, issuing and revoking keys, reading settings and requests, and which `error` a refusal has
- repeated requests, and showing how a try ended before that's saved
- comparing names, which the proofs take as given, and that a list leaves nothing out
- that each serving order is laid out as its name says, that a block repeats no code, and that orders, codes and tickets are random
- the numbers shown as `p_value` and `allowed`, the risk when more than `noticing_share` can tell, and that 3,000 answers always give a verdict
- that the log has no taster's name, ticket or description, and that neither the log nor a reply has the invitation
- races, crashes, a failing disk, a full server, the largest tastings and data from earlier releases
