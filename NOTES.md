# Notes

## Rules that must always hold
1. I'm told that my cheeses are different only if guessing would rarely do so well, by exact binomial probabilities.
2. I'm never told that they're similar enough unless the separate similarity test passes.
3. Every plate has two samples alike and one different, and each block of six plates uses all six serving orders once.
4. Only a taster's first answer counts, and once it's accepted it's never lost or changed.
5. While a tasting is open, all that anyone learns of its picks is that the rounds which I ended were undecided. A taster isn't told which sample is odd.
6. I can't move the goalposts: the risks and the number of rounds are fixed before the first plate, and closing is final.
7. Nobody else sees or changes my tastings, apart from my helper and my tasters doing their parts.
8. A taster gets no new plate while she has an answer, or a ticket that can still give one, in that tasting, whatever case her name is typed in.
9. My saved tastings open with the same plates, tickets, answers and verdicts, even where their names now match or would be refused.
10. Where I've set an invitation, nobody gets an account without it.
11. Over all rounds together, whenever I end them or close, the chance of a wrong `different` is at most `alpha`, and of a wrong `similar_enough` at most `beta`.
12. Every try at a verdict counts: once I can know how a round ended, that try is saved, and its ending is never lost or changed. No refusal tells me anything of the score unless that try counts.
13. A canceled plate stays canceled for good, through new keys, rounds and restarts, and its ticket takes no answer. No reply shows that ticket as live.
14. Canceling a plate changes no other plate or ticket, and the helper's key goes on working.
15. A revoked key or a signed-out token shows nothing that happened afterwards.
16. One request never spends two rounds.

## Other rules
- With an invitation set, a `POST /join` whose body can't be read, or whose `invitation` isn't text, gets 403 `not_invited` too.
- A tasting has one helper's key at a time, which is shown once.
- A tasting's two cheeses need different names. Names of cheeses and tasters have 1 to 100 characters as typed.
- A tasting that was saved before names were compared as they are now keeps its cheeses, plates and answers, even if their names now match or are blank. Each of its live tickets can still be answered.
- A taster must pick a code, even as a guess. The description is optional, and has up to 500 characters. An answer that's refused for its code or its length doesn't use up the ticket.
- A plate that gets no answer, even a canceled one, keeps its number and its place in its block, and counts toward the limits but not in the verdict. Its order isn't served again in its stead, so the answers may be less evenly spread over the orders than the plates are.
- A taster is never told whether they were right. Sending an answer again gets 409 `already_answered`, even under the same idempotency key.
- Whoever holds a ticket can answer with it. The seller and her helper can see them all, and are trusted not to answer for tasters.
- Revoking a key always cancels its unanswered tickets for good, even if it was only lost. While the tasting is open, an answer to one gets 409 `ticket_canceled`. Answers that came before still count.
- A request for a plate that repeats an idempotency key gets its first reply again, or 409 `ticket_canceled` if that plate has since been canceled in either way, even after closing. Serving the taster again takes another idempotency key.
- On a server whose memory is half full, a plate's reply isn't kept if it's over 2,000 bytes, which takes names full of control characters. Its repeat gets 409 `already_done`, whether or not the plate was canceled.
- A request to cancel a plate ignores its idempotency key, so a repeat after closing gets 409 `closed` too.
- No tasters can be added to a tasting that closed undecided, even if it had rounds left, since closing uses up the risks that the seller chose.
- An answer belongs to the round in which it's sent, whenever its plate was served.
- A request to end a round that repeats an idempotency key gets its first reply again, however late it comes. With another body or query, it gets 409 `key_reused`. After a day, that key may also be used for another tasting or route.
- When both tests pass, the verdict is `different`, and the result shows that the similarity test passed too.
- After closing, the seller sees each answer with its plate's number. The helper's list gives the name for that number, so answers aren't anonymous from then on.
- A tasting has at most 3,000 plates. A seller has at most 20,000 in all her tastings, open or closed, and after that her helpers get 409 `seller_full`.
- When the server's memory is full, new tastings, plates and answers get 507, and so do canceling a waiting plate and ending a round. A seller who is signed in can still revoke a key and close, while the store's reserve lasts.
- If there's room to save a try at a verdict but not how it ended, the try counts, and its reply and every read show how it ended. Until there's room for that too, the tasting's plates, answers, cancellations and further tries get 507, even where they'd get 409.
- A garbled `?from=` gives the first page. A query that can't be decoded as text at all gets 400.
- Nothing is ever deleted, including tasters' names.
