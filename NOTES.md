# Notes

## Rules that must always hold
"I" is a seller.

1. I'm told that my cheeses are different only if guessing would rarely do so well, and that they're similar enough only if the separate similarity test passes. By exact binomial probabilities, over all rounds together and whenever I end them or close, the chance of a wrong `different` is at most `alpha`, and of a wrong `similar_enough` at most `beta`.
2. I can't move the goalposts: the risks and the number of rounds are fixed before the first plate, and closing is final.
3. Every plate has two samples alike and one different, and each block of six plates uses all six serving orders once.
4. Only a taster's first answer counts, and once it's accepted it's never lost or changed. She gets no new plate while she has an answer, or a ticket that can still give one, in that tasting, whatever case her name is typed in.
5. A taster is never told which sample is odd, or whether she was right.
6. While a tasting is open, all that anyone learns of its picks is that the rounds which I ended were undecided. Every try at a verdict counts: no reply, not even a refusal, tells anything of the score unless that try is saved, and how it ended is never lost or changed.
7. One request never spends two rounds.
8. A canceled plate stays canceled for good, through new keys, rounds and restarts. Its ticket takes no answer, and no reply shows it as live. Canceling one plate changes no other plate or ticket, and the helper's key goes on working.
9. Nobody else sees or changes my tastings, apart from my helper and my tasters doing their parts. A revoked key or a signed-out token shows nothing that happened afterwards.
10. Where I've set an invitation, nobody gets an account without it.
11. My saved tastings open with the same cheeses, plates, tickets, answers and verdicts, and their live tickets can still be answered, even where their names now match or would be refused.

## Other rules

### Sellers and helpers
- With an invitation set, a `POST /join` whose body can't be read, or whose `invitation` isn't text, gets 403 `not_invited` too.
- A tasting has one helper's key at a time.
- Names of cheeses and tasters have 1 to 100 characters as typed.
- A tasting has at most 3,000 plates. A seller has at most 20,000 in all her tastings, open or closed, and after that her helpers get 409 `seller_full`.
- A garbled `?from=` gives the first page. A query that can't be decoded as text at all gets 400.
- Nothing is ever deleted, including tasters' names.

### Plates and answers
- Whoever holds a ticket can answer with it. The seller and her helper can see them all, and are trusted not to answer for tasters.
- A taster must pick a code, even as a guess. The description is optional, and has up to 500 characters. An answer that's refused for its code or its length doesn't use up the ticket.
- Sending an answer again gets 409 `already_answered`, even under the same idempotency key.
- A plate that gets no answer, even a canceled one, keeps its number and its place in its block, and counts toward the limits but not in the verdict. Its order isn't served again in its stead, so the answers may be less evenly spread over the orders than the plates are.
- After closing, the seller sees each answer with its plate's number. The helper's list gives the name for that number, so answers aren't anonymous from then on.

### Rounds and verdicts
- An answer belongs to the round in which it's sent, whenever its plate was served.
- When both tests pass, the verdict is `different`, and the result shows that the similarity test passed too.
- A key that ended a round gets 409 `key_reused` if it's sent to end one with another body or query. After a day, it may also be used for another tasting or route.

### When room is short
- If there's room to save a try at a verdict but not how it ended, the try counts, and its reply and every read show how it ended. Until there's room for that too, the tasting's plates, answers, cancellations and further tries get 507, even where they'd get 409. Then the first of those saves how it ended, whoever sends it.
- On a server whose memory is half full, a plate's reply isn't kept if it's over 2,000 bytes, which takes names full of control characters. Its repeat gets 409 `already_done`, whether or not the plate was canceled.
