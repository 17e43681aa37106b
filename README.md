# Odd Cheese Out

An HTTP service that runs three-sample blind tastings at a market stall, and decides whether customers can really tell two cheeses apart. Each taster gets two samples alike and one different, and picks the odd one. At closing, the verdict is `different`, `similar_enough` or `undecided`.

## Running it

    stet build
    tmp/main

It listens on http://127.0.0.1:8080, and keeps its data in data/. `HOST`, `PORT` and `DATA` change those, and `HOSTS` lists the names that it answers to.

**Set `INVITATION` wherever strangers can reach the server,** as they can at any market where tasters use their phones. Without it anyone can sign up, and a few accounts can fill the server and stop everyone's tastings. Choose a text that nobody could guess, since guesses aren't limited. If it has fewer than 16 characters, or is empty, the server says so and doesn't start.

`POST /join` then needs exactly that text as `"invitation"` in its body, and otherwise gets 403 `not_invited`. Sellers who have accounts, helpers and tasters don't need it.

**If the server's memory fills up, restart it with a larger `STET_MEMORY`,** as in `STET_MEMORY=1G tmp/main`. A full server gives 507 for new tastings, plates and answers, for canceling a waiting plate and for ending a round, and may refuse sign-in. A seller who is signed in can still close a tasting or revoke a key while a small reserve lasts. All sellers share that reserve, so others can use it up.

## A tasting

The seller signs up, starts a tasting and gets a key for her helper. The words in capitals come from earlier replies.

    curl 127.0.0.1:8080/join --json '{"name": "ann", "password": "a long password"}'
    curl 127.0.0.1:8080/tastings -H 'Authorization: Bearer TOKEN' --json '{"cheese_a": "12 months", "cheese_b": "8 months"}'
    curl 127.0.0.1:8080/tastings/ID/helper-key -H 'Authorization: Bearer TOKEN' -X POST

The helper asks for a plate for each taster. The reply says which cheese goes under which code, so keep it out of sight. The taster gets the plate and its ticket, and answers in private.

    curl 127.0.0.1:8080/helper/plates -H 'Authorization: Bearer KEY' --json '{"taster": "Zoe"}'
    curl 127.0.0.1:8080/tickets/TICKET
    curl 127.0.0.1:8080/tickets/TICKET/answer --json '{"code": CODE, "description": "nuttier"}'

The seller sees how many have answered, but no score. It's best to close when `further_tasters` is 0.

    curl 127.0.0.1:8080/tastings/ID -H 'Authorization: Bearer TOKEN'
    curl 127.0.0.1:8080/tastings/ID/close -H 'Authorization: Bearer TOKEN' -X POST
    curl 127.0.0.1:8080/tastings/ID/answers -H 'Authorization: Bearer TOKEN'

| Who | Other routes |
|-|-|
| Seller | `POST /login`, `POST /logout`, `GET /tastings`, and `DELETE /tastings/ID/helper-key` to revoke the key and its unanswered tickets |
| Helper | `GET /helper/tasting` for the cheeses, and `GET /helper/plates` for the plates so far |
| Anyone | `GET /healthz` |

A list has `items` and `next`, and takes `?limit=` (up to 200) and `?from=` the last `next`. A refusal has an `error` code and a `message`.

## A spoiled plate

If Max's plate, number 2, is dropped or has its cheese under the wrong codes, the helper cancels it and serves him again.

    curl 127.0.0.1:8080/helper/plates/2/cancel -H 'Authorization: Bearer KEY' -X POST
    curl 127.0.0.1:8080/helper/plates -H 'Authorization: Bearer KEY' --json '{"taster": "Max"}'

Canceling replies with the plate, and is safe to send twice. It gets 404 for a number that the tasting hasn't served, and otherwise 409 `closed` after closing. **Cancel a plate before its taster answers.** An accepted answer always counts, so after that the helper gets 409 `already_answered`.

Revoking the helper's key cancels each plate that it served and that has no answer. Either way, a plate is canceled for good. Its ticket and the helper's list show `is_canceled`, and an answer to it gets 409 `ticket_canceled`. A taster whose plates are all canceled can be served again under her own name, and gets the tasting's next plate, with a new ticket. Anyone else who has had a plate gets 409 `already_served`.

## Names

Tasters have no accounts, so a taster is known by the name that the helper types. To compare the names of two tasters, or two cheeses, the server:
1. drops the invisible characters U+00AD, U+200B to U+200F, U+2060 and U+FEFF
2. reads the curly apostrophes U+2018 and U+2019 as `'`
3. reads each run of white space as one space
4. ignores case, spaces at either end, and whether an accented letter was typed as one character or two
5. reads `i`, `I`, `ı` and `İ` as one letter, so that Turkish names match in any case

A name that's then blank gets 400, and so do two cheeses whose names match. Names are shown as they were typed. **Any other spelling is another taster,** so only the helper can stop `Mary O'Neill` from coming back as `Mary ONeill`.

## The verdict

A new tasting may have a `design`, as in `"design": {"alpha": 0.01, "noticing_share": 0.5}`.

| Field | Meaning | Default | Range |
|-|-|-|-|
| `alpha` | The risk of `different` when nobody can tell the cheeses apart | 0.05 | 0.001 to 0.2, in thousandths |
| `beta` | The risk of `similar_enough` when too many customers can | 0.05 | the same |
| `noticing_share` | The share of customers that would be too many | 0.30 | 0.1 to 0.9, in hundredths |
| `rounds` | The most tries at a verdict, of which closing is the last | 1 | 1 to 4 |

- **`different`**: guessing, which is right one time in three, gets this many right or more with a chance of at most `alpha`.
- **`similar_enough`**: that test fails, and the similarity test passes. If `noticing_share` of customers always found the odd sample and the rest guessed, they'd get this few right or fewer with a chance of at most `beta`.
- **`undecided`**: neither test passes.

The result shows each test's chance as `p_value`, and the most that it could be to pass as `allowed`.

`further_tasters` is the fewest more answers after which closing couldn't be undecided, whatever the score, and is 0 after either of the other verdicts. The defaults need 66 answers in all. Scores are whole numbers, so it can rise again just after it reaches 0: 66 answers always decide, 67 to 70 may not, and 71 do. Closing is final, even if rounds were left, so after `undecided`, run a new tasting, and close that when its own `further_tasters` is 0. To be able to go on instead, plan rounds.

## A tasting in rounds

A stall that gets 24 tasters a day can plan three rounds, and ask for a verdict each evening.

    curl 127.0.0.1:8080/tastings -H 'Authorization: Bearer TOKEN' --json '{"cheese_a": "12 months", "cheese_b": "8 months", "design": {"rounds": 3}}'
    curl 127.0.0.1:8080/tastings/ID/end-round -H 'Authorization: Bearer TOKEN' -X POST

Ending a round judges all the answers so far. `different` or `similar_enough` closes the tasting for good. Otherwise it stays open, with `result` null and its answers sealed, and their number is added to `undecided_rounds`. The helper's key, waiting tickets, plate numbers, blocks and who has been served all carry on. Only closing ends the last round, and the seller may close in any round.

| Evening | Answers in all | `allowed` | Right answers for `similar_enough` | For `different` | Otherwise |
|-|-|-|-|-|-|
| End round 1 | 24 | 0.0167 | 7 or fewer | 14 or more | Open, with `[24]` and 49 further tasters |
| End round 2 | 48 | 0.0333 | 18 or fewer | 23 or more | Open, with `[24, 48]` and 39 further tasters |
| Close | 66 | 0.05 | 27 or fewer | 30 or more | `undecided` for good, 21 tasters short |

Ending round r allows each test r/`rounds` of its risk, and closing allows all of it. A test's `p_value` is then the chance of having passed that test at an undecided round, or of this score or one beyond it. So all the tries together keep to `alpha` and `beta`. `further_tasters` supposes that no other round is ended.

**Rounds have a price,** though planning them costs nothing until one is ended:
- An early verdict takes stronger evidence. Closing with 24 answers is `different` from 13 right, and `similar_enough` up to 8. Ending the first of three rounds takes 14, or 7.
- A tasting that goes on needs more tasters. To be sure of a verdict takes 66 in all with no round ended, 73 after the first round above, and 87 after the second.
- Staying open tells the seller that the score passed neither test. After the first evening above, she knows that it was 8 to 13.

Ending a round gets 409, and changes nothing, with the first of these that applies.

| `error` | Why | What to do |
|-|-|-|
| `closed` | The tasting has closed | Look at its result, or start another |
| `last_round` | This is its last round | Close it |
| `no_new_answers` | This round has no answer yet | Take some, or close |
| `too_many_answers` | The tasting has more than 300 answers | Close it |
| `would_show_score` | Just one score would be undecided, so staying open would give it away. This doesn't depend on the real score | Take more answers, or close |

## Sending a request again

To retry a seller's or helper's request safely, send it with an `Idempotency-Key` header, and repeat it under the same key. A repeat gets the first reply and changes nothing, though a helper's key is never shown twice, and canceling a plate just runs again. If the request served a plate that has since been canceled in either way, the repeat gets 409 `ticket_canceled`, even after closing. Serving that taster again takes a new idempotency key.

**A key that ended a round lasts for good. Any other lapses after a day,** and its repeat then runs as a new request. So does the key of a round that was ended by a release from before this rule.

## What's proved, and what isn't

All the proofs have these limits:
- They trust Stet's store, and don't rule out a request that crashes or never finishes. A server that's overloaded or full, or whose disk is failing, can also refuse a request.
- They cover how a reply is worked out from the saved data. Signing in, issuing and revoking a key, reading a request and sending the reply are only tested.
- Which `error` a refusal has is only tested.

**Proved of the verdict:**
- Every verdict that's given or saved is the one described above, by exact binomial probabilities, for that tasting's design, undecided rounds and answers. So `similar_enough` is never given unless the similarity test passes.
- A tasting without answers is `undecided`, a perfect score is never `similar_enough`, and a score of zero is never `different`.
- A seller who starts, looks at or closes a tasting, or ends a round, is shown its saved cheeses, design, counts, undecided rounds and result. Her `further_tasters` is the fewest more answers after which closing leaves no score undecided, or 0 after either of the other verdicts. She can always look at her own tasting, and close it if it's open.

**Proved of rounds:**
- Over all the rounds and closing together, guessing gives `different` with a chance of at most `alpha`. If exactly `noticing_share` can tell, the chance of `similar_enough` is at most `beta` (src/proofs/risk.stet).
- Those chances suppose a fair stall: each taster answers alone, the seller knows no more of the score than the server tells her, and the helper doesn't choose which plates to cancel by their order or by a taster's likely pick.
- A seller can end a round of her own tasting if, and only if, none of the five refusals applies, and a refusal changes nothing.
- Ending a round saves the verdict if either test passes, and otherwise adds the number of answers to `undecided_rounds`.
- A try at a verdict is saved in a change of its own, before how it ended (src/judging.stet). It stands until it's judged, and meanwhile the tasting gets no plate or answer, and no helper cancels a plate.
- An undecided round is never removed or changed. One is only added while the tasting is open, if it has a new answer, passes neither test and leaves a round for closing. The parts that don't depend on the score are proved when its try is saved, and checked again when that's judged.

**Proved of plates and picks:**
- Every serving order has just one right pick, which is the sample unlike the other two. No block of six plates has an order twice, so a full one has all six, and each is filled before the next begins. That each order is laid out as its name says, so that the six really differ, is only tested.
- The helper is shown the saved cheese under each code, both on serving a plate and in the list. A ticket shows its own plate's codes, whether it's answered or canceled and whether the tasting has closed, and nothing else.
- An unanswered plate is shown as canceled, to its taster and to the helper, once a helper has canceled it or the key that served it has been revoked. An answered plate never is. That no other plate is canceled, such as one that was just served, is only tested.
- No route adds a plate for a taster who has an answer in that tasting, or a ticket that can still give one.
- A well-formed answer is accepted if, and only if, it's the first for its ticket, the tasting is open, the code is on the plate, and the plate isn't canceled. The saved pick is the position of that code, and no other plate's answer changes.
- So a taster is counted as right if, and only if, they send the code of the cheese that the helper was told to put on the plate once (src/scoring.stet). Nothing can check that the helper did so.

**Proved of canceling:**
- A helper can cancel a plate if, and only if, it's one of her tasting's, it has no answer and the tasting is open. The reply is that plate as her list shows it, with `is_canceled` true.
- That changes no other plate or ticket, and no answer, tasting or key. A refusal changes nothing, and nor does canceling a plate that's already canceled.
- A canceled plate stays canceled and never gets an answer, whether the helper canceled it or her key was revoked.

**Proved of secrecy** (src/secrecy.stet):
- While a tasting is open, no reply to anyone depends on its picks or descriptions, except to say that a round was undecided. Every score that leaves a round undecided gives the same replies, until the tasting closes.
- The write that makes a try at a verdict count saves the same rows and the same stored reply for every score. That the store then takes or refuses them alike is only tested.
- A taster gets the same reply for a right pick as for a wrong one.
- Each route that can reach the answers has its own proof, and the compiler keeps all other code from them (src/main.stet and src/sealed.stet).
- One route is only partly covered. A seller's list of a closed tasting's answers holds only that tasting's. That picks in other tastings don't affect which of them are on a page is only tested.
- Secrecy isn't proved of the log, a request that crashes, the store's own refusals or how long a reply takes. Judging takes longer for some scores than for others, but only begins once the try counts. Anyone who can read the data folder can read the picks.

**Proved of who may do what:**
- A saved tasting, plate, answer or verdict is never removed. Plates, answers and verdicts never change, and nor do a tasting's seller, design and cheeses. A new tasting's cheeses have different names. After closing, no plate or answer is added, and no helper cancels a plate.
- Only its seller changes or closes a tasting, or ends a round, and only its helper serves plates or cancels a single one. Only the taster's route saves an answer.
- No route takes an answer for a plate that was served under a revoked key, even after a new key is issued. The exception is a key that was replaced while the server ran its first release. That key's tickets still work.
- Where an invitation is set, nobody gets an account without giving exactly that text. Reading the setting is only tested.
- No plate is added for a seller who has 20,000. Counting them is only tested.
- The seller's routes show a tasting and its answers to no other seller, and a helper's list has only that tasting's plates. Each item in a list is as it was saved.

**Checked on every write:** no two plates have one ticket, a plate's three codes differ, and a seller has at most 1,000 tastings.

**Only tested:**
- That the running server's replies before closing are the same whether 1, 6 or 13 tasters are all right or all wrong, even after an undecided round, and that a closing which isn't saved shows no score.
- That no reply says how a round ended unless that try was saved, through races, crashes and a failing disk.
- That a try whose ending couldn't be saved is judged for each read, and before the tasting's next write. The proofs about replies take that as given.
- That every route gives 401 to a key or a token that ended while its request was arriving. The compiler keeps the seller's and helper's reads from skipping that check (src/main.stet).
- That a repeated request to end a round gets its first reply and spends no other round, however late it comes. A round's reply is only proved right if the tasting hasn't changed since it ended.
- That a repeated request for a plate is refused once that plate is canceled.
- That `GET /helper/tasting` is the same whether 31 tasters are all right or all wrong.
- That the log has no name, ticket or description of a taster's, and that neither the log nor a reply has the invitation.
- That a list leaves nothing out, that a taster is served if she's new or her plates are all canceled, and the names in `GET /helper/tasting`.
- That names are compared as described above. The proofs about one taster, or two different cheeses, take that comparison as given.
- That the numbers shown as `p_value` and `allowed` are right. The verdict is worked out from exact fractions, and not from these.
- That orders and codes are random, so that a taster can't tell the odd sample from them, that a block repeats no code, and that tickets can't be guessed.
- That `similar_enough` is no more frequent than `beta` when more than `noticing_share` can tell, and that a full tasting always has a verdict.
- That an accepted answer or cancellation survives a crash, a power loss or a failing disk, and that races count nothing twice.

test/full_tasting.py runs the largest tasting through the built server, and compares its result with Python's exact fractions. test/long_rounds.py does so after three undecided rounds, and checks that the seller's replies take under two seconds. test/greedy_seller.py checks that one seller's largest plates and answers don't fill a server with 256 MB, and test/full_server.py that a seller can still revoke a key and get her verdict on a server whose memory is full. test/spent_reserve.py and test/full_disk.py check that the score doesn't decide whether a try counts, as memory or the disk runs out. test/canceled_plates.py fills a tasting with one taster's canceled plates, and test/before_typing_slips.py opens data from an earlier release, whose names now match or would be refused. test/before_rounds.py opens data from before there were rounds, test/before_canceling.py from before a helper could cancel, and test/before_turkish.py from before Turkish names matched.
